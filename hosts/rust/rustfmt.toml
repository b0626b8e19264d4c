max_width = 110
use_small_heuristics = "Max"
