.relatives > li { align-items: center }
.relatives b { overflow-wrap: anywhere }
