# The first day in Paris is one album.
join occasion IMG_102.HEIC P003.JPG
# The last firework was a picture of its own.
split burst DSC_003.NEF
