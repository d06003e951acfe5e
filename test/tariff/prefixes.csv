prefix,destination
+44,landline
