Target missed: difficulty 12 is easier than the 13 to 20 that was asked for.

Put 1 to 4 in every row, column and box. r2c3 means row 2, column 3.

  .  .    .  4
  .  1    .  .

  .  .    2  .
  3  .    .  .

Hints
  1. r3c4 is 3: it fits nowhere else in box 4.
     Uses r3c3 is 2, r4c1 is 3.
  2. r4c3 is 4: it fits nowhere else in box 4.
     Uses r3c3 is 2, r3c4 is 3, r1c4 is 4.
  3. r4c4 is 1: it fits nowhere else in box 4.
     Uses r3c3 is 2, r3c4 is 3, r4c3 is 4.
  4. r3c1 is 1: it fits nowhere else in box 3.
     Uses r2c2 is 1, r4c1 is 3.
  5. r4c2 is 2: it fits nowhere else in box 3.
     Uses r3c1 is 1, r3c3 is 2, r4c1 is 3.
  6. r3c2 is 4: it fits nowhere else in box 3.
     Uses r3c1 is 1, r4c1 is 3, r4c2 is 2.
  7. r1c3 is 1: it fits nowhere else in box 2.
     Uses r1c4 is 4, r2c2 is 1, r4c4 is 1.
  8. r2c4 is 2: it fits nowhere else in box 2.
     Uses r1c3 is 1, r1c4 is 4, r3c3 is 2.
  9. r2c3 is 3: it fits nowhere else in box 2.
     Uses r1c3 is 1, r1c4 is 4, r2c4 is 2.
 10. r1c1 is 2: it fits nowhere else in box 1.
     Uses r4c2 is 2, r2c4 is 2, r2c2 is 1.
 11. r1c2 is 3: it fits nowhere else in box 1.
     Uses r1c1 is 2, r4c1 is 3, r2c2 is 1.
 12. r2c1 is 4: it fits nowhere else in box 1.
     Uses r1c1 is 2, r1c2 is 3, r2c2 is 1.
