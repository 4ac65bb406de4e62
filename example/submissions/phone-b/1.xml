<?xml version="1.0" encoding="UTF-8"?>
<data id="house" version="2">
  <owner_name>Maya Gurung</owner_name><wall>stone_mud</wall><roof>cgi</roof>
  <damage>major</damage><grant/>
  <room><area>11</area></room>
  <room><area/></room>
  <meta><instanceID>uuid:b1</instanceID></meta>
</data>
