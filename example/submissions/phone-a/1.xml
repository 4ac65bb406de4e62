<?xml version="1.0" encoding="UTF-8"?>
<data id="house" version="1">
  <owner>सीता तामाङ</owner><wall>stone</wall><roof>thatch</roof><damage>major</damage>
  <room1_area>12</room1_area><room2_area>9.5</room2_area>
  <meta><instanceID>uuid:a1</instanceID></meta>
</data>
