// The first twelve minutes of a night in which the viewer does nothing, measured beforehand.

// A share for each reading, in tenths of a percent. slow/untouched_line.stet checks these, and
// prints new ones.
pub const shares: List<Int> = [
  1000, 1008, 1021, 1030, 1032, 1019, 994, 959, 917, 878, 836, 836,
  870, 885, 890, 895, 900, 897, 882, 864, 857, 836, 798, 799,
  842, 872, 931, 982, 1012, 983, 888, 840, 796, 749, 709, 710,
  755, 772, 780, 788, 795, 788, 769, 757, 741, 720, 700, 701,
  731, 778, 869, 935, 978, 939, 811, 751, 708, 674, 646, 646,
  687, 710, 720, 729, 736, 726, 696, 664, 635, 615, 598, 601,
  638, 698, 811, 894, 949, 898, 767, 683, 638, 612, 588, 589,
  625, 650, 662, 672, 680, 667, 630, 601, 581, 564, 541, 543,
  589, 658, 782, 870, 931, 885, 747, 670, 651, 585, 533, 537,
  601, 636, 647, 657, 666, 653, 614, 586, 560, 527, 504, 504,
  545, 604, 748, 848, 915, 895, 762, 667, 647, 614, 568, 579,
  630, 660, 670, 680, 689, 682, 665, 646, 615, 577, 540, 543,
  591,
]
