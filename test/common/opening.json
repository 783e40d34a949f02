{
  "recipe": {"seed": "first light", "density": 1400, "band": {"tilt": 62, "crossing": 40}},
  "limit": 18,
  "chosen": ["duck", "egg", "ladle", "owl", "hare", "fox", "tortoise", "serpent", "moth", "whale", "boat", "kettle", "key", "tree"],
  "finds": [
    {"figure": "whale", "is_mirrored": true, "star_ids": [985, 3, 1396, 802, 107, 882], "is_locked": false},
    {"figure": "duck", "is_mirrored": true, "star_ids": [214, 390, 987, 834, 924, 36], "is_locked": false},
    {"figure": "boat", "is_mirrored": false, "star_ids": [540, 1185, 58, 801, 601, 118], "is_locked": false},
    {"figure": "hare", "is_mirrored": false, "star_ids": [1242, 44, 515, 725, 24, 628], "is_locked": false},
    {"figure": "tree", "is_mirrored": false, "star_ids": [383, 1275, 242, 657, 824, 864], "is_locked": false},
    {"figure": "ladle", "is_mirrored": true, "star_ids": [341, 224, 324, 175, 852, 291], "is_locked": false},
    {"figure": "serpent", "is_mirrored": false, "star_ids": [467, 1297, 1369, 833, 1126, 537], "is_locked": false},
    {"figure": "owl", "is_mirrored": true, "star_ids": [716, 747, 96, 856, 406, 124], "is_locked": false},
    {"figure": "fox", "is_mirrored": false, "star_ids": [1060, 331, 855, 800, 145, 769], "is_locked": false},
    {"figure": "tortoise", "is_mirrored": false, "star_ids": [897, 739, 1320, 1332, 1112, 329], "is_locked": false},
    {"figure": "moth", "is_mirrored": false, "star_ids": [957, 543, 526, 423, 457], "is_locked": false},
    {"figure": "key", "is_mirrored": true, "star_ids": [511, 1156, 62, 369, 1202], "is_locked": false},
    {"figure": "egg", "is_mirrored": false, "star_ids": [396, 112, 1225, 816, 327], "is_locked": false},
    {"figure": "kettle", "is_mirrored": false, "star_ids": [78, 532, 704, 492, 1010], "is_locked": false}
  ]
}
