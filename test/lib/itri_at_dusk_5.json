{"kit_number":2,"leans_west":true,"map":{"memories":[{"lag":-1682,"crispness":4881,"doubt":105},{"lag":-1702,"crispness":5041,"doubt":102},{"lag":-1702,"crispness":5116,"doubt":92},{"lag":-1712,"crispness":5191,"doubt":88},{"lag":-1718,"crispness":5247,"doubt":82},{"lag":-1715,"crispness":5280,"doubt":78},{"lag":-1714,"crispness":5315,"doubt":73},{"lag":-1713,"crispness":5334,"doubt":70},{"lag":-1706,"crispness":5351,"doubt":65},{"lag":-1696,"crispness":5363,"doubt":63},{"lag":-1690,"crispness":5373,"doubt":61},{"lag":-1682,"crispness":5381,"doubt":55},{"lag":-1669,"crispness":5386,"doubt":55},{"lag":-1657,"crispness":5391,"doubt":52},{"lag":-1646,"crispness":5396,"doubt":49},{"lag":-1627,"crispness":5397,"doubt":49},{"lag":-1612,"crispness":5400,"doubt":45},{"lag":-1598,"crispness":5401,"doubt":43},{"lag":-1582,"crispness":5402,"doubt":42},{"lag":-1564,"crispness":5404,"doubt":40},{"lag":-1545,"crispness":5404,"doubt":40},{"lag":-1527,"crispness":5405,"doubt":39},{"lag":-1507,"crispness":5405,"doubt":39},{"lag":-1488,"crispness":5406,"doubt":36},{"lag":-1470,"crispness":5406,"doubt":34},{"lag":-1448,"crispness":5406,"doubt":34},{"lag":-1429,"crispness":5406,"doubt":34},{"lag":-1413,"crispness":5406,"doubt":34},{"lag":-1391,"crispness":5406,"doubt":34},{"lag":-1370,"crispness":5406,"doubt":34},{"lag":-1348,"crispness":5406,"doubt":34},{"lag":-1326,"crispness":5406,"doubt":34},{"lag":-1305,"crispness":5406,"doubt":33},{"lag":-1283,"crispness":5406,"doubt":33},{"lag":-1257,"crispness":5406,"doubt":34},{"lag":-1234,"crispness":5406,"doubt":34},{"lag":-1216,"crispness":5404,"doubt":33},{"lag":-1196,"crispness":5402,"doubt":32},{"lag":-1175,"crispness":5401,"doubt":32},{"lag":-1153,"crispness":5400,"doubt":31},{"lag":-1133,"crispness":5400,"doubt":31},{"lag":-1113,"crispness":5400,"doubt":31},{"lag":-1092,"crispness":5398,"doubt":31},{"lag":-1071,"crispness":5397,"doubt":30},{"lag":-1049,"crispness":5395,"doubt":31},{"lag":-1027,"crispness":5394,"doubt":31},{"lag":-1005,"crispness":5393,"doubt":31},{"lag":-983,"crispness":5392,"doubt":31},{"lag":-962,"crispness":5390,"doubt":33},{"lag":-938,"crispness":5389,"doubt":30},{"lag":-915,"crispness":5388,"doubt":34},{"lag":-892,"crispness":5387,"doubt":33},{"lag":-871,"crispness":5385,"doubt":35},{"lag":-846,"crispness":5385,"doubt":34},{"lag":-824,"crispness":5384,"doubt":36},{"lag":-798,"crispness":5383,"doubt":39},{"lag":-774,"crispness":5382,"doubt":41},{"lag":-753,"crispness":5382,"doubt":43},{"lag":-727,"crispness":5381,"doubt":43},{"lag":-702,"crispness":5382,"doubt":44},{"lag":-677,"crispness":5380,"doubt":47},{"lag":-652,"crispness":5379,"doubt":48},{"lag":-623,"crispness":5378,"doubt":50},{"lag":-599,"crispness":5378,"doubt":54},{"lag":-572,"crispness":5379,"doubt":58},{"lag":-543,"crispness":5376,"doubt":60},{"lag":-525,"crispness":5378,"doubt":60},{"lag":-507,"crispness":5381,"doubt":60},{"lag":-485,"crispness":5381,"doubt":60},{"lag":-466,"crispness":5381,"doubt":60},{"lag":-445,"crispness":5381,"doubt":60},{"lag":-423,"crispness":5381,"doubt":60},{"lag":-407,"crispness":5381,"doubt":60},{"lag":-385,"crispness":5381,"doubt":60},{"lag":-361,"crispness":5379,"doubt":60},{"lag":-339,"crispness":5377,"doubt":61},{"lag":-323,"crispness":5385,"doubt":59},{"lag":-302,"crispness":5388,"doubt":60},{"lag":-280,"crispness":5392,"doubt":59},{"lag":-259,"crispness":5396,"doubt":58},{"lag":-240,"crispness":5400,"doubt":58},{"lag":-219,"crispness":5407,"doubt":57},{"lag":-197,"crispness":5407,"doubt":58},{"lag":-176,"crispness":5410,"doubt":58},{"lag":-153,"crispness":5413,"doubt":58},{"lag":-130,"crispness":5414,"doubt":58},{"lag":-112,"crispness":5419,"doubt":57},{"lag":-89,"crispness":5420,"doubt":58},{"lag":-67,"crispness":5420,"doubt":59},{"lag":-44,"crispness":5422,"doubt":59},{"lag":-21,"crispness":5422,"doubt":60},{"lag":-1,"crispness":5427,"doubt":59},{"lag":21,"crispness":5430,"doubt":60},{"lag":42,"crispness":5435,"doubt":60},{"lag":65,"crispness":5440,"doubt":60},{"lag":88,"crispness":5440,"doubt":61},{"lag":111,"crispness":5445,"doubt":62},{"lag":133,"crispness":5447,"doubt":61},{"lag":154,"crispness":5451,"doubt":61},{"lag":177,"crispness":5456,"doubt":63},{"lag":202,"crispness":5456,"doubt":64},{"lag":229,"crispness":5459,"doubt":65},{"lag":252,"crispness":5460,"doubt":67},{"lag":275,"crispness":5463,"doubt":68},{"lag":300,"crispness":5468,"doubt":71},{"lag":324,"crispness":5466,"doubt":71},{"lag":343,"crispness":5474,"doubt":71},{"lag":369,"crispness":5479,"doubt":70},{"lag":389,"crispness":5482,"doubt":70},{"lag":411,"crispness":5485,"doubt":72},{"lag":434,"crispness":5486,"doubt":72},{"lag":453,"crispness":5489,"doubt":71},{"lag":478,"crispness":5492,"doubt":70},{"lag":500,"crispness":5494,"doubt":70},{"lag":521,"crispness":5495,"doubt":71},{"lag":547,"crispness":5495,"doubt":69},{"lag":568,"crispness":5497,"doubt":71},{"lag":588,"crispness":5496,"doubt":70},{"lag":611,"crispness":5497,"doubt":68},{"lag":632,"crispness":5498,"doubt":66},{"lag":654,"crispness":5498,"doubt":68},{"lag":678,"crispness":5498,"doubt":66},{"lag":698,"crispness":5498,"doubt":65},{"lag":719,"crispness":5496,"doubt":64},{"lag":745,"crispness":5495,"doubt":67},{"lag":767,"crispness":5493,"doubt":67},{"lag":788,"crispness":5493,"doubt":64},{"lag":812,"crispness":5491,"doubt":65},{"lag":833,"crispness":5489,"doubt":65},{"lag":857,"crispness":5486,"doubt":65},{"lag":882,"crispness":5482,"doubt":65},{"lag":903,"crispness":5480,"doubt":65},{"lag":926,"crispness":5473,"doubt":67},{"lag":952,"crispness":5469,"doubt":68},{"lag":973,"crispness":5465,"doubt":66},{"lag":997,"crispness":5459,"doubt":66},{"lag":1020,"crispness":5454,"doubt":68},{"lag":1045,"crispness":5446,"doubt":69},{"lag":1070,"crispness":5436,"doubt":70},{"lag":1093,"crispness":5428,"doubt":71},{"lag":1123,"crispness":5416,"doubt":72},{"lag":1146,"crispness":5407,"doubt":74},{"lag":1169,"crispness":5393,"doubt":74},{"lag":1195,"crispness":5378,"doubt":76},{"lag":1227,"crispness":5363,"doubt":78},{"lag":1254,"crispness":5342,"doubt":80},{"lag":1279,"crispness":5332,"doubt":81},{"lag":1297,"crispness":5319,"doubt":80},{"lag":1321,"crispness":5307,"doubt":81},{"lag":1343,"crispness":5295,"doubt":81},{"lag":1377,"crispness":5280,"doubt":82},{"lag":1400,"crispness":5268,"doubt":83},{"lag":1426,"crispness":5250,"doubt":85},{"lag":1451,"crispness":5233,"doubt":86},{"lag":1483,"crispness":5218,"doubt":90},{"lag":1510,"crispness":5197,"doubt":93},{"lag":1534,"crispness":5181,"doubt":93},{"lag":1560,"crispness":5158,"doubt":94},{"lag":1588,"crispness":5135,"doubt":97},{"lag":1619,"crispness":5111,"doubt":98},{"lag":1649,"crispness":5082,"doubt":102},{"lag":1675,"crispness":5071,"doubt":102},{"lag":1702,"crispness":5057,"doubt":105},{"lag":1725,"crispness":5040,"doubt":105},{"lag":1754,"crispness":5022,"doubt":106},{"lag":1779,"crispness":5000,"doubt":106},{"lag":1791,"crispness":4984,"doubt":108},{"lag":1823,"crispness":4949,"doubt":112},{"lag":1852,"crispness":4911,"doubt":112},{"lag":1880,"crispness":4879,"doubt":113},{"lag":1908,"crispness":4827,"doubt":115},{"lag":1943,"crispness":4771,"doubt":117},{"lag":1954,"crispness":4708,"doubt":118},{"lag":1988,"crispness":4638,"doubt":120},{"lag":2022,"crispness":4553,"doubt":123},{"lag":2052,"crispness":4438,"doubt":126},{"lag":2060,"crispness":4370,"doubt":126},{"lag":2087,"crispness":4277,"doubt":126},{"lag":2114,"crispness":4176,"doubt":129},{"lag":2128,"crispness":4091,"doubt":130},{"lag":2152,"crispness":3941,"doubt":132}]},"belly":2,"past":[{"ears":{"west":60,"east":60},"plan":"practice","turns":[{"hunted":"caught"},{"hunted":"caught"},{"hunted":"caught"},{"hunted":"caught"},{"hunted":"caught"},{"hunted":"caught"}]},{"ears":{"west":69,"east":65},"plan":"practice","turns":[{"hunted":"caught"},{"hunted":"caught"},{"hunted":"caught"},{"hunted":"caught"},{"hunted":"caught"},{"hunted":"caught"}]},{"ears":{"west":78,"east":71},"plan":"practice","turns":[{"hunted":"caught"},{"hunted":"caught"},{"hunted":"caught"},{"hunted":"caught"},{"hunted":"caught"},{"hunted":"caught"}]},{"ears":{"west":86,"east":76},"plan":"practice","turns":[{"hunted":"caught"},{"hunted":"caught"},{"hunted":"caught"},{"hunted":"caught"},{"hunted":"caught"},{"hunted":"caught"}]}],"tonight":{"ears":{"west":94,"east":82},"turns":[]}}
