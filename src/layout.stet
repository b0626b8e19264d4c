// Where a picture's regions lie, for the code that measures and outlines them and needs no colors.

import ./picture { Frame }

// `map` has a region's number for each pixel, and the regions are numbered from 0.
pub data Layout { frame: Frame, map: [u32], region_count: Size } where map.size == frame.size()
