// Nobody but the member and the volunteers can tell who missed. privacy.tests has the scenes.
