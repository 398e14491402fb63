TA‹/zÒş¤¤Ô£°Ã¤Íü>¡h…~CØ]î–¼MşDpaidDpaid¡Ñ:Ø]R~Â”'AadEtruck¸CcarèEtruckCcar'ÁCù„~Cdcî°ÃDpaidÈaAaDpaidÌ>¡h…~CØ]î–¼MşDowedDowed¡Ñ:Ø]R~Â”'AadEtruck¸CcarèEtruckCcar'Á³ü„~Cdcî°ÃDowedÈaAaDowedÌ>¡h…~CØ]î–¼MşDtripFclosed¡Ñ:Ø]R~Â”'AadEtruck¸CcarèEtruckCcar'Á+»À8Ì>¡h…~CØ]î–¼MşDtripGwaiting¡Ñ:Ø]R~Â”Ä	FbridgedEtruck˜:Ccar$EtruckCcarÀrè