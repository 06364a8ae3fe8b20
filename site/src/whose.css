.comes-with, .address { font-size: .9rem; font-weight: 400 }
