# A name, the fresh color, and the pattern: blank, solid, dots, or lines in one or two directions.
argent   ffffff  blank
or       f0c828  dots
gules    c81e28  upright
azure    1e46aa  level
vert     1e823c  bend
purpure  82328c  bend-sinister
sable    141414  upright level
