// An atlas isn't saved until it's changed. So someone who has only named its figures and printed
// it gets it from this search at every visit, and a different result would take it from her.
test "the opening atlas has its figures where the first edition had them" {
  expect opening_atlas().fits.map(fit => (fit.figure, fit.stars.map(star => star.id))) == [
    (:whale, [985, 3, 1396, 802, 107, 882]),
    (:duck, [214, 390, 987, 834, 924, 36]),
    (:boat, [540, 1185, 58, 801, 601, 118]),
    (:hare, [1242, 44, 515, 725, 24, 628]),
    (:tree, [383, 1275, 242, 657, 824, 864]),
    (:ladle, [341, 224, 324, 175, 852, 291]),
    (:serpent, [467, 1297, 1369, 833, 1126, 537]),
    (:owl, [716, 747, 96, 856, 406, 124]),
    (:fox, [1060, 331, 855, 800, 145, 769]),
    (:tortoise, [897, 739, 1320, 1332, 1112, 329]),
    (:moth, [957, 543, 526, 423, 457]),
    (:key, [511, 1156, 62, 369, 1202]),
    (:egg, [396, 112, 1225, 816, 327]),
    (:kettle, [78, 532, 704, 492, 1010]),
  ]
}
