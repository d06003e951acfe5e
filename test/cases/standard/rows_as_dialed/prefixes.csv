prefix,destination
0044,landline
+447,mobile
09,premium
0800,freephone
+44800,freephone
00,abroad
