file,time,device,lat,lon
IMG_101.HEIC,2023-12-31 23:40:00,phone,51.5074,-0.1278
DSC_001.NEF,2024:01:01 00:00:05,reflex,,
DSC_002.NEF,2024:01:01 00:00:06,reflex,,
DSC_003.NEF,2024:01:01 00:00:07,reflex,,
IMG_102.HEIC,2024-05-04 10:00:00,phone,48.8584,2.2945
P001.JPG,2024:05:04 10:20:00,compact,,
P002.JPG,2024:05:04 10:21:00,compact,,
P003.JPG,2024:05:04 20:00:00,compact,,
IMG_103.HEIC,2024-05-05 11:00:00,phone,48.8606,2.3376
IMG_104.HEIC,2024-05-06 08:00:00,phone,51.5074,-0.1278
scan.tif,,,,
