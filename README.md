# Frog Into Prince

`melt` turns one typed figure into another, and makes the frames in between.
