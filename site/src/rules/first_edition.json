{
  "recipe": {"seed": "first light", "density": 1400, "band": {"tilt": 60, "crossing": 40}},
  "limit": 18,
  "chosen": [
    "duck", "egg", "ladle", "owl", "cockerel", "hare", "fox", "tortoise", "serpent", "snail",
    "moth", "whale", "fish", "boat", "kettle", "lantern", "key", "crown", "harp", "tree"
  ],
  "finds": [
    {"figure": "tree", "is_mirrored": false, "star_ids": [739, 1320, 962, 911, 1351, 319], "is_locked": false},
    {"figure": "crown", "is_mirrored": true, "star_ids": [882, 733, 171, 55, 68, 1302], "is_locked": false},
    {"figure": "tortoise", "is_mirrored": true, "star_ids": [3, 551, 956, 985, 1162, 5], "is_locked": false},
    {"figure": "cockerel", "is_mirrored": false, "star_ids": [1092, 76, 532, 1112, 47, 78], "is_locked": false},
    {"figure": "duck", "is_mirrored": true, "star_ids": [1093, 549, 195, 1140, 148, 218], "is_locked": true},
    {"figure": "boat", "is_mirrored": false, "star_ids": [673, 450, 856, 404, 575, 343], "is_locked": false},
    {"figure": "ladle", "is_mirrored": false, "star_ids": [574, 355, 1155, 929, 866, 838], "is_locked": false},
    {"figure": "fish", "is_mirrored": false, "star_ids": [48, 601, 581, 414, 1310, 579], "is_locked": false},
    {"figure": "fox", "is_mirrored": true, "star_ids": [986, 1195, 682, 1377, 780, 324], "is_locked": false},
    {"figure": "owl", "is_mirrored": false, "star_ids": [1103, 93, 731, 50, 716, 96], "is_locked": false},
    {"figure": "whale", "is_mirrored": false, "star_ids": [92, 876, 1224, 543, 342, 439], "is_locked": true},
    {"figure": "hare", "is_mirrored": true, "star_ids": [32, 259, 783, 560, 375, 141], "is_locked": false},
    {"figure": "serpent", "is_mirrored": false, "star_ids": [1211, 538, 628, 743, 139, 944], "is_locked": false},
    {"figure": "lantern", "is_mirrored": true, "star_ids": [1324, 666, 810, 378, 102], "is_locked": false},
    {"figure": "kettle", "is_mirrored": true, "star_ids": [1304, 398, 443, 938, 630], "is_locked": false},
    {"figure": "moth", "is_mirrored": true, "star_ids": [1342, 851, 331, 855, 444], "is_locked": false},
    {"figure": "egg", "is_mirrored": false, "star_ids": [18, 585, 24, 588, 834], "is_locked": false},
    {"figure": "harp", "is_mirrored": false, "star_ids": [288, 1272, 991, 1163, 1225], "is_locked": false},
    {"figure": "key", "is_mirrored": false, "star_ids": [890, 861, 723, 800, 410], "is_locked": false},
    {"figure": "snail", "is_mirrored": true, "star_ids": [511, 1156, 62, 672, 323], "is_locked": false}
  ]
}
