import ./helpers { planted }

expect mirrored(planted("A1:hive,B7:left,F4:right,G2:crowheart"))
  == planted("K1:hive,J7:right,F4:left,E2:crowheart")

expect mirrored(Orchard()).is_empty()
