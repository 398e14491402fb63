TADÜ¯ş¤¤Ô£°Ã¤Íü>¡h…~CØ]î–¼MşDtripAA¡Ñ:Ø]R~Â”Ä	FbridgejJmotorcycle¸Ccar$Cvan4!Etruck˜:Ecoach NEtruckCcarÅÁCù„~Cdcî°ÃDtripıaFbridgeAAü>¡h…~CØ]î–¼MşDtripAB£Ñ:Ø]R~Â”Ä	FbridgejJmotorcycle¸Ccar$Cvan4!Etruck˜:Ecoach NEtruck*vEplainjJmotorcycleŠCcarèCvan@Etruck¸Ecoach EtruckÜFtunnelhCcar'Cvan\DEtruck0uEcoach¤œEtruckCcarÅÁ³ü„~Cdcî°ÃDtrip‰bEplainFtunnelABü>¡h…~CØ]î–¼MşDtripAC£Ñ:Ø]R~Â”Ä	FbridgejJmotorcycle¸Ccar$Cvan4!Etruck˜:Ecoach NEtruck*vEplainjJmotorcycleŠCcarèCvan@Etruck¸Ecoach EtruckÜFtunnelhCcar'Cvan\DEtruck0uEcoach¤œEtruckCcarÅÁ+»À8ü>¡h…~CØ]î–¼MşJother tripAD£Ñ:Ø]R~Â”Ä	FbridgejJmotorcycle¸Ccar$Cvan4!Etruck˜:Ecoach NEtruck*vEplainjJmotorcycleŠCcarèCvan@Etruck¸Ecoach EtruckÜFtunnelhCcar'Cvan\DEtruck0uEcoach¤œEtruckCcarÅÀrè