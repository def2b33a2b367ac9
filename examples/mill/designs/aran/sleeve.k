;!knitout-2
;;Match gauge: 7
;;Match armhole: 84 rows
; The stitches of the sleeve go here.
