version,question,choice,label,table,column,room,becomes,review,note
house:1,owner,,Name of the owner,houses,owner,,,,
house:1,wall,,Wall material,houses,wall,,,,
house:1,wall,stone,Stone,,,,stone_mud|stone_cement,,
house:1,wall,brick,Brick,,,,brick,,
house:1,roof,,Roof material,houses,roof,,,,
house:1,roof,cgi,CGI sheet,,,,cgi,,
house:1,roof,thatch,Thatch,,,,thatch,,
house:1,damage,,Damage,houses,damage,,,,
house:1,damage,minor,Minor,,,,minor,,
house:1,damage,major,Major,,,,major,,
house:1,room1_area,,Floor area (m²),rooms,area,room1,,,Surveyors listed the two largest rooms.
house:1,room2_area,,Floor area (m²),rooms,area,room2,,,
house:2,owner_name,,Name of the owner,houses,owner,,,,
house:2,wall,,Wall material,houses,wall,,,,
house:2,wall,stone_mud,Stone with mud,,,,stone_mud,,
house:2,wall,stone_cement,Stone with cement,,,,stone_cement,,
house:2,wall,brick,Brick,,,,brick,,
house:2,roof,,Roof material,houses,roof,,,,
house:2,roof,cgi,CGI sheet,,,,cgi,,
house:2,roof,thatch,Thatch,,,,thatch,,
house:2,damage,,Damage,houses,damage,,,,
house:2,damage,minor,Minor,,,,minor,,
house:2,damage,major,Major,,,,major,,
house:2,grant,,Has a grant been paid?,houses,grant,,,,
house:2,grant,yes,Yes,,,,yes,,
house:2,grant,no,No,,,,no,,
house:2,room/area,,Floor area (m²),rooms,area,,,,
house:3,owner_name,,Name of the owner,houses,owner,,,,
house:3,structure/wall,,Wall material,houses,wall,,,,
house:3,structure/wall,stone_mud,Stone with mud,,,,stone_mud,,
house:3,structure/wall,stone_cement,Stone with cement,,,,stone_cement,,
house:3,structure/wall,brick,Brick,,,,brick,,
house:3,structure/roof,,Roof material,houses,roof,,,,
house:3,structure/roof,1,CGI sheet,,,,cgi,,
house:3,structure/roof,2,Thatch,,,,thatch,,
house:3,grant,,Has a grant been paid?,houses,grant,,,,
house:3,grant,yes,Yes,,,,yes,,
house:3,grant,no,No,,,,no,,
house:3,amount,,Amount paid (NPR),houses,amount,,,,
house:3,room/area,,Floor area (m²),rooms,area,,,,
house:3,room/damage,,Damage,rooms,damage,,,,
house:3,room/damage,minor,Minor,,,,minor,,
house:3,room/damage,major,Major,,,,major,,
