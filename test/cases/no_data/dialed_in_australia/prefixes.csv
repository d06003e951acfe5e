prefix,destination
+61,landline
+614,mobile
+6119,premium
+33,france
1194,clock
