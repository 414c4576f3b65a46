game 0
tablet-xxwrwxxrxxxxrxxxrxxxxx count: 4
tablet-xxwrwxxrrxxxrxxxrxxxxx change south of 4,0: Joined two
band-rxxxxwxrxxxrxwrxxxxxxxxxx pins at 5,1 south_west and 3,0 north_east: Same ribbon
band-rxxxxwxrxxxrxwrxxxxxxxrxx change east of 5,1: Joined two
cross-wxxxxwxxrxxxxxxxwxxxrxwxxxxxxxxxxxxwxrxxrwxxxxxxxwxxw count: 5
cross-wxxxxwxrrxxxxxxxwxxxrxwxxxxxxxxxxxxwxrxxrwxxxxxxxwxxw change east of 3,1: Joined two
panel-rxxxxwxxxxxwrxxxxxxxxxrxrxxxxxxxxxwxxrwrxxxxxxxxxxwxxxxxwxxxrxxxxxr pins at 6,4 north_west and 1,0 south_east: Same ribbon
panel-rxxxxwxxxxxwrxxxxxxxxxrxrxxxrxxxxxwxxrwrxxxxxxxxxxwxxxxxwxxxrxxxxxr change south of 6,1: Joined two
border-xxrxxxwxrxwxxxrxxxxxxwxwxxxwwxxxxxwxwxxxwxwxxxxxxxxxwxwxxxxxxxwxwxxxxxrxwrwxrx count: 2
border-xxrxxxwxrxwxxxrxxxxxxwxwxxxwwxxxxxwxwxxxwxwxxxxxxxxxwxwxxxxxxxwxxxxxxxrxwrwxrx change east of 7,5: Joined two
carpet-wxxrxrwxwxxxxrwrxwxxxxxxxxxxxxxxxxxwxxxxxwxwxxxxxrxxxxxwxwxwxxxxxxrxxxxxxxrxxwxxrwxxxxwxxwxxwwxxxxrxwrxxxxxrxxxxxxxrxxrxxxrxxrxx pins at 8,5 north_west and 5,1 north_east: Same ribbon
carpet-wxxrxrwxwxxxxrwrxwxxxxxxxxxxxxxxxxxwxxxxxwxwxxxxxrxxxxxwxwxwxxxxxxrxxxxxxxrxxwxxrwxxxxwxxwxxwwxxxxrxwrxxxxxrxwxxxxxrxxrxxxrxxrxx change south of 4,5: Joined two
game 20270301
tablet-xxxwxrxwxxxwxwxxxxxxxx count: 4
tablet-xxxwxrxwxxxwxwrxxxxxxx change south of 2,1: Split one
band-xrxxxrrrrxxrxrxxrxxxxxxxx pins at 5,1 south_west and 7,1 south_west: Different ribbons
band-xrxxxrwrrxxrxrxxrxxxxxxxx change east of 3,0: Split one
cross-xxxxxxxrxwxxxxxxxwrxwxxwxxwxxwxxwxxxxwxrxxxxxwxrxxxxx count: 2
cross-xxxxxxxrxwxxxxxxxwrxwxxwxxwxxxxxwxxxxwxrxxxxxwxrxxxxx change south of 7,2: Split one
panel-xxwwxxxwxwwxxwxxxxrxxwxxxxxxrxxwrwxxxxxxrxxwwxrxxxxxxxxxxxxrxxxxxxx pins at 5,2 south_west and 7,3 north_west: Same ribbon
panel-xxwwxxxwxwwxxwxxxxrxxwxxxxxxrxxwrwxxxxxxrxxxwxrxxxxxxxxxxxxrxxxxxxx change south of 6,2: Joined two
border-xxrxxwrxxxrxxxrwxxxwxxwxxxxxxwwxwxxwxxxxxxxxxxxxxxxxxxxxxwxxxxxwxxxxxxxrxwxrxx count: 3
border-xxrxxwrxxxrxxxrwxxxwxxwxxxxxxwwxwxxwxxxxxxxxxxxxxxxxxxxxxwxxxxxwxxxxxxxrxwxrwx change east of 7,6: Split one
carpet-xxwxxxxxxxxxwxxxxxxxrxwxxxxxxxxxxxwxrxxxxxrxwxxwxrwwrxxxxxxxxxxwxrxxwxrrwwxxxxxxxxxrrwwxxxxxwxrxxwxrxxxxxxxxxxxxxxxxxxxxxwxxxxwx pins at 7,4 north_east and 6,0 north_east: Same ribbon
carpet-xxwxxxxwxxxxwxxxxxxxrxwxxxxxxxxxxxwxrxxxxxrxwxxwxrwwrxxxxxxxxxxwxrxxwxrrwwxxxxxxxxxrrwwxxxxxwxrxxwxrxxxxxxxxxxxxxxxxxxxxxwxxxxwx change south of 4,0: Joined two
game 99999999
tablet-xxrxrrxxxxxxxxrxxxxrrx count: 5
tablet-xrrxrrxxxxxxxxrxxxxrrx change south of 0,0: Joined two
band-xxwxxxxrxxxrwxxxxxxwxxwxx pins at 2,1 north_west and 0,1 south_west: Different ribbons
band-xxwxxwxrxxxrwxxxxxxwxxwxx change south of 2,0: Split one
cross-xxxxxrxxxxxrxxrxxxxxxxxxxxxxrxxrxxxxxxxxxxxrrxxxxrxxx count: 1
cross-xxxxxrxxxxxrxxrxxxxxxxxxxxxxrxxrxxxrxxxxxxxrrxxxxrxxx change east of 3,3: Split one
panel-rxxxxrxxxxxrxxwxxxwrxwxxxwxxwxxxwwxxxxxxwxxwxxwwxxrwxrxxrxxxxxxxxxr pins at 7,4 south_east and 7,2 south_east: Different ribbons
panel-rxxxxrxxxxxrxxwxrxwrxwxxxwxxwxxxwwxxxxxxwxxwxxwwxxrwxrxxrxxxxxxxxxr change south of 0,1: Split one
border-xwwxwrrxxxrxwxwrxxwrwxxxxxxxxrxwxxxxxxxxxxxxxxwxwxxxxxxxxxrxxxxxxxxxxrxxxxxxxr count: 1
border-xwwxwrrxxxrxwxwrxxwrwxxxxxxxxrxwxxxxxxxxxwxxxxwxwxxxxxxxxxrxxxxxxxxxxrxxxxxxxr change east of 8,3: Split one
carpet-xxxrxxxxxxxxxxxrxxxxxxxwxrxrxwxxxxxxxxxxxxwwxxrxrxxxwxxwxxxxxrxxwxxxxxxxxxxrwxxxxxxxwxxxrxrxxxwxxxxxxxxxxrwxrxrxwxxxxrxxxxxxxxxx pins at 6,0 south_west and 10,2 north_east: Different ribbons
carpet-xxxrxxxxxxxxxxxrxxxxxxxwxrxrxwwxxxxxxxxxxxwwxxrxrxxxwxxwxxxxxrxxwxxxxxxxxxxrwxxxxxxxwxxxrxrxxxwxxxxxxxxxxrwxrxrxwxxxxrxxxxxxxxxx change south of 6,1: Split one
