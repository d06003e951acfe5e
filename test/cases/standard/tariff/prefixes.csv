prefix,destination
+44,landline
+447,mobile
+4470,premium
+44800,freephone
+33,abroad
