Target reached: difficulty 662 is within the 300 to 700 that was asked for.

Put 1 to 9 in every row, column and box. r2c3 means row 2, column 3.

  .  .  3    .  .  .    .  .  .
  .  1  8    .  .  7    2  .  .
  4  .  .    .  8  .    .  7  9

  .  8  .    .  6  .    .  9  4
  .  .  .    9  ?  8    .  .  .
  9  3  .    .  1  .    .  2  .

  8  6  .    .  5  .    .  .  7
  .  .  5    1  .  .    8  4  .
  .  .  .    .  .  .    5  .  .

Hints
  1. r7c7 is 9: it fits nowhere else in box 9.
     Uses r4c8 is 9, r7c9 is 7, r8c7 is 8, r8c8 is 4, r3c9 is 9, r9c7 is 5.
  2. r9c4 is 8: it fits nowhere else in box 8.
     Uses r7c1 is 8, r7c5 is 5, r5c6 is 8, r8c4 is 1, r3c5 is 8.
  3. r6c9 is 8: it fits nowhere else in box 6.
     Uses r8c7 is 8, r4c8 is 9, r4c9 is 4, r5c6 is 8, r6c8 is 2.
  4. r1c7 is 4: it fits nowhere else in box 3.
     Uses r8c8 is 4, r4c9 is 4, r2c7 is 2, r3c1 is 4, r3c8 is 7, r3c9 is 9.
  5. r1c8 is 8: it fits nowhere else in box 3.
     Uses r1c7 is 4, r6c9 is 8, r2c7 is 2, r2c3 is 8, r8c7 is 8, r3c8 is 7, r3c9 is 9.
  6. r1c2 is 9: it fits nowhere else in box 1.
     Uses r6c1 is 9, r1c3 is 3, r2c2 is 1, r2c3 is 8, r3c1 is 4, r3c9 is 9.
  7. r9c3 is 9: it fits nowhere else in box 7.
     Uses r7c1 is 8, r7c2 is 6, r7c7 is 9, r6c1 is 9, r1c2 is 9, r8c3 is 5.
  8. r2c5 is 9: it fits nowhere else in box 2.
     Uses r5c4 is 9, r1c2 is 9, r2c6 is 7, r3c5 is 8, r3c9 is 9.
  9. r8c6 is 9: it fits nowhere else in box 8.
     Uses r5c4 is 9, r7c5 is 5, r7c7 is 9, r8c4 is 1, r2c5 is 9, r9c4 is 8, r9c3 is 9.
 10. r9c6 is 6: it fits nowhere else in box 8.
     Uses r7c2 is 6, r7c5 is 5, r8c4 is 1, r4c5 is 6, r8c6 is 9, r9c4 is 8.
 11. r8c9 is 6: it fits nowhere else in box 9.
     Uses r7c7 is 9, r7c2 is 6, r7c9 is 7, r8c7 is 8, r8c8 is 4, r9c7 is 5, r9c6 is 6.
 12. r9c9 is 2: it fits nowhere else in box 9.
     Uses r7c7 is 9, r6c8 is 2, r7c9 is 7, r8c7 is 8, r8c8 is 4, r8c9 is 6, r9c7 is 5.
 13. r2c4 is 4: it fits nowhere else in box 2.
     Uses r1c7 is 4, r2c5 is 9, r2c6 is 7, r3c1 is 4, r3c5 is 8.
 14. r1c1 is 7: it fits nowhere else in box 1.
     Uses r1c2 is 9, r1c3 is 3, r2c6 is 7, r2c2 is 1, r2c3 is 8, r3c1 is 4, r3c8 is 7.
 15. r1c4 is 6: it fits nowhere else in row 1.
     Uses r1c1 is 7, r1c2 is 9, r1c3 is 3, r4c5 is 6, r9c6 is 6, r1c7 is 4, r1c8 is 8, r8c9 is 6.
 16. r1c5 is 2: no other number fits there.
     Uses r6c5 is 1, r1c3 is 3, r2c4 is 4, r7c5 is 5, r1c4 is 6, r2c6 is 7, r3c5 is 8, r2c5 is 9.
 17. r5c8 isn't 1: that would leave it no place in box 9.
     Uses r7c7 is 9, r7c9 is 7, r8c7 is 8, r8c8 is 4, r8c9 is 6, r9c7 is 5, r9c9 is 2.
 18. r2c8 isn't 3, r5c8 isn't 3: that would leave it no place in box 9.
     Uses r7c7 is 9, r7c9 is 7, r8c7 is 8, r8c8 is 4, r8c9 is 6, r9c7 is 5, r9c9 is 2.
 19. r2c9 is 3: it fits nowhere else in row 2.
     Uses r1c3 is 3, r2c2 is 1, r2c3 is 8, r2c4 is 4, r2c5 is 9, r2c6 is 7, r2c7 is 2, r2c8 isn't 3.
 20. r7c3 isn't 2: that would leave it no place in box 8.
     Uses r7c5 is 5, r8c4 is 1, r1c5 is 2, r8c6 is 9, r9c4 is 8, r9c6 is 6.
 21. r5c5 isn't 7: that would leave it no place in box 8.
     Uses r7c9 is 7, r7c5 is 5, r2c6 is 7, r8c4 is 1, r8c6 is 9, r9c4 is 8, r9c6 is 6.
 22. r5c2 isn't 7: that would leave it no place in box 7.
     Uses r7c1 is 8, r7c2 is 6, r7c9 is 7, r1c1 is 7, r8c3 is 5, r9c3 is 9.
 23. r5c1 isn't 5, r5c2 isn't 5: that would leave it no place in box 6.
     Uses r9c7 is 5, r4c8 is 9, r4c9 is 4, r6c8 is 2, r6c9 is 8.
 24. r4c1 is 5: it fits nowhere else in box 4.
     Uses r4c2 is 8, r8c3 is 5, r5c1 isn't 5, r5c2 isn't 5, r6c1 is 9, r6c2 is 3.
 25. r3c2 is 5: it fits nowhere else in box 1.
     Uses r1c1 is 7, r1c2 is 9, r1c3 is 3, r4c1 is 5, r2c2 is 1, r2c3 is 8, r3c1 is 4, r8c3 is 5.
 26. r1c6 is 5: it fits nowhere else in box 2.
     Uses r1c4 is 6, r1c5 is 2, r2c4 is 4, r2c5 is 9, r2c6 is 7, r3c2 is 5, r3c5 is 8.
 27. r6c4 is 5: it fits nowhere else in box 5.
     Uses r4c1 is 5, r4c5 is 6, r1c6 is 5, r5c4 is 9, r7c5 is 5, r5c6 is 8, r6c5 is 1.
 28. r4c4 is 7: it fits nowhere else in box 5.
     Uses r4c5 is 6, r2c6 is 7, r5c4 is 9, r5c5 isn't 7, r5c6 is 8, r6c4 is 5, r6c5 is 1.
 29. r4c6 is 2: it fits nowhere else in box 5.
     Uses r4c4 is 7, r4c5 is 6, r5c4 is 9, r1c5 is 2, r5c6 is 8, r6c4 is 5, r6c5 is 1, r6c8 is 2.
 30. r7c4 is 2: it fits nowhere else in box 8.
     Uses r7c5 is 5, r4c6 is 2, r8c4 is 1, r1c5 is 2, r8c6 is 9, r9c4 is 8, r9c6 is 6.
 31. r5c5 is 3: it fits nowhere else in box 5.
     Uses r4c4 is 7, r4c5 is 6, r4c6 is 2, r5c4 is 9, r5c6 is 8, r6c4 is 5, r6c5 is 1, r6c2 is 3.
 32. r7c6 is 3: it fits nowhere else in box 8.
     Uses r7c4 is 2, r7c5 is 5, r8c4 is 1, r5c5 is 3, r8c6 is 9, r9c4 is 8, r9c6 is 6.
 33. r9c8 is 3: it fits nowhere else in box 9.
     Uses r7c7 is 9, r7c6 is 3, r7c9 is 7, r8c7 is 8, r8c8 is 4, r8c9 is 6, r9c7 is 5, r9c9 is 2.
 34. r7c8 is 1: it fits nowhere else in box 9.
     Uses r7c7 is 9, r7c9 is 7, r8c7 is 8, r8c8 is 4, r8c9 is 6, r9c7 is 5, r9c8 is 3, r9c9 is 2.
 35. r9c5 is 4: it fits nowhere else in box 8.
     Uses r7c4 is 2, r7c5 is 5, r7c6 is 3, r8c4 is 1, r8c8 is 4, r8c6 is 9, r9c4 is 8, r9c6 is 6.
 36. r8c5 is 7: it fits nowhere else in box 8.
     Uses r7c4 is 2, r7c5 is 5, r7c6 is 3, r8c4 is 1, r8c6 is 9, r9c4 is 8, r9c5 is 4, r9c6 is 6.
 37. r9c1 is 1: it fits nowhere else in box 7.
     Uses r7c1 is 8, r7c2 is 6, r7c8 is 1, r8c4 is 1, r2c2 is 1, r8c3 is 5, r9c3 is 9.
 38. r8c1 is 3: it fits nowhere else in box 7.
     Uses r7c1 is 8, r7c2 is 6, r1c3 is 3, r6c2 is 3, r8c3 is 5, r9c1 is 1, r9c3 is 9.
 39. r8c2 is 2: it fits nowhere else in box 7.
     Uses r7c1 is 8, r7c2 is 6, r7c4 is 2, r8c1 is 3, r8c3 is 5, r9c1 is 1, r9c9 is 2, r9c3 is 9.
 40. r7c3 is 4: it fits nowhere else in box 7.
     Uses r7c1 is 8, r7c2 is 6, r8c1 is 3, r8c2 is 2, r8c3 is 5, r9c1 is 1, r9c5 is 4, r9c3 is 9.
 41. r9c2 is 7: it fits nowhere else in box 7.
     Uses r7c1 is 8, r7c2 is 6, r7c3 is 4, r8c1 is 3, r8c2 is 2, r8c3 is 5, r9c1 is 1, r9c3 is 9.
 42. r4c7 is 3: it fits nowhere else in box 6.
     Uses r4c8 is 9, r4c9 is 4, r5c5 is 3, r9c8 is 3, r2c9 is 3, r6c2 is 3, r6c8 is 2, r6c9 is 8.
 43. r6c6 is 4: it fits nowhere else in box 5.
     Uses r4c4 is 7, r4c5 is 6, r4c6 is 2, r5c4 is 9, r5c5 is 3, r5c6 is 8, r6c4 is 5, r6c5 is 1.
 44. r5c2 is 4: it fits nowhere else in box 4.
     Uses r4c1 is 5, r4c2 is 8, r7c3 is 4, r3c1 is 4, r6c1 is 9, r6c2 is 3.
 45. r2c8 is 5: it fits nowhere else in box 3.
     Uses r1c7 is 4, r1c8 is 8, r1c6 is 5, r2c7 is 2, r2c9 is 3, r9c7 is 5, r3c8 is 7, r3c9 is 9.
 46. r5c9 is 5: it fits nowhere else in box 6.
     Uses r4c7 is 3, r4c8 is 9, r4c9 is 4, r9c7 is 5, r2c8 is 5, r6c8 is 2, r6c9 is 8.
 47. r5c7 is 1: it fits nowhere else in box 6.
     Uses r4c7 is 3, r4c8 is 9, r4c9 is 4, r7c8 is 1, r5c9 is 5, r6c5 is 1, r6c8 is 2, r6c9 is 8.
 48. r6c7 is 7: it fits nowhere else in box 6.
     Uses r4c7 is 3, r4c8 is 9, r4c9 is 4, r5c7 is 1, r3c8 is 7, r5c9 is 5, r6c8 is 2, r6c9 is 8.
 49. r5c8 is 6: it fits nowhere else in box 6.
     Uses r4c7 is 3, r4c8 is 9, r4c9 is 4, r5c7 is 1, r5c9 is 5, r6c7 is 7, r6c8 is 2, r6c9 is 8.
 50. r4c3 is 1: it fits nowhere else in box 4.
     Uses r4c1 is 5, r4c2 is 8, r9c1 is 1, r5c2 is 4, r5c7 is 1, r6c1 is 9, r6c2 is 3, r6c5 is 1.
 51. r6c3 is 6: it fits nowhere else in box 4.
     Uses r4c1 is 5, r4c2 is 8, r4c3 is 1, r5c8 is 6, r5c2 is 4, r6c1 is 9, r6c2 is 3.
 52. r5c3 is 7: it fits nowhere else in box 4.
     Uses r4c1 is 5, r4c2 is 8, r4c3 is 1, r1c1 is 7, r5c2 is 4, r6c1 is 9, r6c2 is 3, r6c3 is 6.
 53. r5c1 is 2: it fits nowhere else in box 4.
     Uses r4c1 is 5, r4c2 is 8, r4c3 is 1, r5c2 is 4, r5c3 is 7, r6c1 is 9, r6c2 is 3, r6c3 is 6.
 54. r1c9 is 1: it fits nowhere else in box 3.
     Uses r1c7 is 4, r1c8 is 8, r2c7 is 2, r2c8 is 5, r2c9 is 3, r5c7 is 1, r3c8 is 7, r3c9 is 9.
 55. r3c7 is 6: it fits nowhere else in box 3.
     Uses r1c7 is 4, r1c8 is 8, r1c9 is 1, r2c7 is 2, r2c8 is 5, r2c9 is 3, r3c8 is 7, r3c9 is 9.
 56. r3c6 is 1: it fits nowhere else in box 2.
     Uses r1c4 is 6, r1c5 is 2, r1c6 is 5, r2c4 is 4, r2c5 is 9, r2c6 is 7, r8c4 is 1, r3c5 is 8.
 57. r3c4 is 3: it fits nowhere else in box 2.
     Uses r1c4 is 6, r1c5 is 2, r1c6 is 5, r2c4 is 4, r2c5 is 9, r2c6 is 7, r3c5 is 8, r3c6 is 1.
 58. r3c3 is 2: it fits nowhere else in box 1.
     Uses r1c1 is 7, r1c2 is 9, r1c3 is 3, r5c1 is 2, r2c2 is 1, r2c3 is 8, r3c1 is 4, r3c2 is 5.
 59. r2c1 is 6: it fits nowhere else in box 1.
     Uses r1c1 is 7, r1c2 is 9, r1c3 is 3, r2c2 is 1, r2c3 is 8, r3c1 is 4, r3c2 is 5, r3c3 is 2.
