prefix,destination
+44,landline
+447,mobile
+4470,premium
+33,france
123,clock
