3557621831 {"track":{"ticks":2131,"notes":[{"finger":"little","is_grasping":false,"start":0,"end":52},{"finger":"ring","is_grasping":false,"start":0,"end":52},{"finger":"little","is_grasping":false,"start":299,"end":349},{"finger":"ring","is_grasping":false,"start":299,"end":349},{"finger":"middle","is_grasping":false,"start":349,"end":419},{"finger":"index","is_grasping":false,"start":349,"end":419},{"finger":"little","is_grasping":false,"start":419,"end":489},{"finger":"ring","is_grasping":false,"start":419,"end":489},{"finger":"middle","is_grasping":false,"start":489,"end":559},{"finger":"index","is_grasping":false,"start":489,"end":559},{"finger":"little","is_grasping":false,"start":559,"end":629},{"finger":"ring","is_grasping":false,"start":559,"end":629},{"finger":"middle","is_grasping":false,"start":629,"end":699},{"finger":"index","is_grasping":false,"start":629,"end":699},{"finger":"little","is_grasping":false,"start":699,"end":769},{"finger":"ring","is_grasping":false,"start":699,"end":769},{"finger":"middle","is_grasping":false,"start":769,"end":817},{"finger":"index","is_grasping":false,"start":769,"end":817},{"finger":"little","is_grasping":false,"start":899,"end":909},{"finger":"ring","is_grasping":false,"start":899,"end":909},{"finger":"middle","is_grasping":false,"start":909,"end":979},{"finger":"index","is_grasping":false,"start":909,"end":979},{"finger":"little","is_grasping":false,"start":979,"end":1049},{"finger":"ring","is_grasping":false,"start":979,"end":1049},{"finger":"middle","is_grasping":false,"start":1049,"end":1119},{"finger":"index","is_grasping":false,"start":1049,"end":1119},{"finger":"little","is_grasping":false,"start":1119,"end":1189},{"finger":"ring","is_grasping":false,"start":1119,"end":1189},{"finger":"middle","is_grasping":false,"start":1189,"end":1259},{"finger":"index","is_grasping":false,"start":1189,"end":1259},{"finger":"little","is_grasping":false,"start":1259,"end":1329},{"finger":"ring","is_grasping":false,"start":1259,"end":1329},{"finger":"middle","is_grasping":false,"start":1329,"end":1398},{"finger":"index","is_grasping":false,"start":1329,"end":1398},{"finger":"middle","is_grasping":false,"start":1499,"end":1539},{"finger":"index","is_grasping":false,"start":1499,"end":1539},{"finger":"little","is_grasping":false,"start":1539,"end":1609},{"finger":"ring","is_grasping":false,"start":1539,"end":1609},{"finger":"middle","is_grasping":false,"start":1609,"end":1679},{"finger":"index","is_grasping":false,"start":1609,"end":1679},{"finger":"little","is_grasping":false,"start":1679,"end":1749},{"finger":"ring","is_grasping":false,"start":1679,"end":1749},{"finger":"middle","is_grasping":false,"start":1749,"end":1819},{"finger":"index","is_grasping":false,"start":1749,"end":1819},{"finger":"little","is_grasping":false,"start":1819,"end":1889},{"finger":"ring","is_grasping":false,"start":1819,"end":1889},{"finger":"middle","is_grasping":false,"start":1889,"end":1959},{"finger":"index","is_grasping":false,"start":1889,"end":1959},{"finger":"little","is_grasping":false,"start":1959,"end":2029},{"finger":"ring","is_grasping":false,"start":1959,"end":2029},{"finger":"middle","is_grasping":false,"start":2029,"end":2099},{"finger":"index","is_grasping":false,"start":2029,"end":2099},{"finger":"little","is_grasping":false,"start":2099,"end":2131},{"finger":"ring","is_grasping":false,"start":2099,"end":2131}]}}