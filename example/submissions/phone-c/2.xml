<?xml version="1.0" encoding="UTF-8"?>
<data id="house" version="3">
  <owner_name>Gita Magar</owner_name>
  <structure><wall>brick</wall><roof>2</roof></structure><grant>no</grant>
  <meta><instanceID>uuid:c2</instanceID></meta>
</data>
