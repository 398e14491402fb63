# appeals

A Stet package that handles drivers' appeals against the class that a toll gantry gave their vehicle.
