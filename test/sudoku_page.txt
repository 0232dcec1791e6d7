Target reached: difficulty 466 is within the 300 to 700 that was asked for.

Put 1 to 9 in every row, column and box. r2c3 means row 2, column 3.

  .  .  .    6  .  5    .  .  .
  .  .  8    .  .  7    .  5  3
  4  .  2    .  .  .    .  .  .

  .  .  .    .  .  .    3  .  4
  .  .  7    9  .  8    1  .  .
  9  .  6    .  .  .    .  .  .

  .  .  .    .  .  .    9  .  7
  3  2  .    1  .  .    8  .  .
  .  .  .    8  .  6    .  .  .

Hints
  1. r4c8 is 9: it fits nowhere else in box 6.
     Uses r4c7 is 3, r4c9 is 4, r5c7 is 1, r5c4 is 9, r7c7 is 9, r6c1 is 9.
  2. r3c2 is 5: it fits nowhere else in box 1.
     Uses r1c6 is 5, r2c8 is 5, r2c3 is 8, r3c1 is 4, r3c3 is 2.
  3. r1c3 is 3: it fits nowhere else in column 3.
     Uses r2c3 is 8, r3c3 is 2, r4c7 is 3, r5c3 is 7, r6c3 is 6, r8c1 is 3.
  4. r8c5 is 7: it fits nowhere else in row 8.
     Uses r8c1 is 3, r8c2 is 2, r5c3 is 7, r8c4 is 1, r2c6 is 7, r8c7 is 8, r7c9 is 7.
  5. r4c5 is 6: it fits nowhere else in row 4.
     Uses r6c3 is 6, r1c4 is 6, r9c6 is 6, r4c7 is 3, r4c8 is 9, r4c9 is 4.
  6. r4c4 is 7: it fits nowhere else in row 4.
     Uses r5c3 is 7, r4c5 is 6, r2c6 is 7, r4c7 is 3, r4c8 is 9, r4c9 is 4.
  7. r3c4 is 3: no other number fits there.
     Uses r8c4 is 1, r3c3 is 2, r3c1 is 4, r1c6 is 5, r1c4 is 6, r2c6 is 7, r9c4 is 8, r5c4 is 9.
  8. r7c8 isn't 6: that would leave it no place in box 7.
     Uses r6c3 is 6, r8c1 is 3, r8c2 is 2, r9c6 is 6.
  9. r6c2 isn't 8: that would leave it no place in box 6.
     Uses r4c7 is 3, r4c8 is 9, r4c9 is 4, r5c7 is 1, r5c6 is 8, r8c7 is 8.
 10. r7c2 isn't 4, r9c2 isn't 4: that would leave it no place in box 4.
     Uses r3c1 is 4, r4c9 is 4, r5c3 is 7, r6c1 is 9, r6c3 is 6.
 11. r2c7 isn't 6: that would leave it no place in box 1.
     Uses r1c4 is 6, r1c3 is 3, r2c3 is 8, r3c1 is 4, r3c2 is 5, r3c3 is 2.
 12. r3c7 is 6: it fits nowhere else in column 7.
     Uses r1c4 is 6, r2c7 isn't 6, r4c7 is 3, r5c7 is 1, r6c3 is 6, r7c7 is 9, r8c7 is 8, r9c6 is 6.
 13. r3c8 is 7: it fits nowhere else in row 3.
     Uses r3c1 is 4, r3c2 is 5, r3c3 is 2, r3c4 is 3, r2c6 is 7, r3c7 is 6, r7c9 is 7.
 14. r6c7 is 7: it fits nowhere else in box 6.
     Uses r4c7 is 3, r4c8 is 9, r4c9 is 4, r5c7 is 1, r3c8 is 7, r7c9 is 7.
 15. r9c7 is 5: it fits nowhere else in column 7.
     Uses r2c8 is 5, r3c7 is 6, r4c7 is 3, r5c7 is 1, r6c7 is 7, r7c7 is 9, r8c7 is 8.
 16. r8c3 is 5: it fits nowhere else in row 8.
     Uses r8c1 is 3, r8c2 is 2, r8c4 is 1, r8c5 is 7, r1c6 is 5, r8c7 is 8, r9c7 is 5.
 17. r9c3 is 9: it fits nowhere else in column 3.
     Uses r1c3 is 3, r2c3 is 8, r3c3 is 2, r6c1 is 9, r5c3 is 7, r6c3 is 6, r7c7 is 9, r8c3 is 5.
 18. r8c6 is 9: it fits nowhere else in box 8.
     Uses r5c4 is 9, r7c7 is 9, r8c4 is 1, r8c5 is 7, r9c4 is 8, r9c3 is 9, r9c6 is 6.
 19. r7c3 is 4: it fits nowhere else in box 7.
     Uses r3c1 is 4, r7c2 isn't 4, r8c1 is 3, r8c2 is 2, r8c3 is 5, r9c2 isn't 4, r9c3 is 9.
 20. r9c5 is 4: it fits nowhere else in box 8.
     Uses r7c3 is 4, r8c4 is 1, r8c5 is 7, r8c6 is 9, r9c4 is 8, r9c6 is 6.
 21. r8c8 is 4: it fits nowhere else in box 9.
     Uses r7c7 is 9, r7c3 is 4, r7c9 is 7, r8c7 is 8, r4c9 is 4, r9c7 is 5, r9c5 is 4.
 22. r8c9 is 6: it fits nowhere else in box 9.
     Uses r7c7 is 9, r7c8 isn't 6, r7c9 is 7, r8c7 is 8, r8c8 is 4, r9c7 is 5, r9c6 is 6.
 23. r5c8 is 6: it fits nowhere else in box 6.
     Uses r4c7 is 3, r4c8 is 9, r4c9 is 4, r5c7 is 1, r8c9 is 6, r6c7 is 7, r6c3 is 6.
 24. r2c4 is 4: it fits nowhere else in box 2.
     Uses r1c4 is 6, r9c5 is 4, r1c6 is 5, r2c6 is 7, r3c4 is 3, r3c1 is 4.
 25. r6c6 is 4: it fits nowhere else in box 5.
     Uses r4c4 is 7, r4c5 is 6, r4c9 is 4, r5c4 is 9, r9c5 is 4, r5c6 is 8, r2c4 is 4.
 26. r5c2 is 4: it fits nowhere else in box 4.
     Uses r3c1 is 4, r4c9 is 4, r7c3 is 4, r5c3 is 7, r6c1 is 9, r6c6 is 4, r6c3 is 6.
 27. r6c2 is 3: it fits nowhere else in box 4.
     Uses r8c1 is 3, r4c7 is 3, r1c3 is 3, r5c2 is 4, r5c3 is 7, r6c1 is 9, r6c3 is 6.
 28. r5c5 is 3: it fits nowhere else in box 5.
     Uses r4c4 is 7, r4c5 is 6, r4c7 is 3, r5c4 is 9, r5c6 is 8, r3c4 is 3, r6c2 is 3, r6c6 is 4.
 29. r7c6 is 3: it fits nowhere else in box 8.
     Uses r3c4 is 3, r5c5 is 3, r8c4 is 1, r8c5 is 7, r8c6 is 9, r9c4 is 8, r9c5 is 4, r9c6 is 6.
 30. r9c8 is 3: it fits nowhere else in box 9.
     Uses r7c7 is 9, r7c6 is 3, r7c9 is 7, r8c7 is 8, r8c8 is 4, r8c9 is 6, r9c7 is 5, r2c9 is 3.
 31. r1c7 is 4: it fits nowhere else in box 3.
     Uses r8c8 is 4, r4c9 is 4, r2c4 is 4, r2c8 is 5, r2c9 is 3, r3c7 is 6, r3c8 is 7.
 32. r2c7 is 2: it fits nowhere else in column 7.
     Uses r1c7 is 4, r3c7 is 6, r4c7 is 3, r5c7 is 1, r6c7 is 7, r7c7 is 9, r8c7 is 8, r9c7 is 5.
 33. r1c5 is 2: it fits nowhere else in box 2.
     Uses r1c4 is 6, r1c6 is 5, r2c4 is 4, r2c7 is 2, r2c6 is 7, r3c4 is 3, r3c3 is 2.
 34. r7c4 is 2: it fits nowhere else in box 8.
     Uses r1c5 is 2, r7c6 is 3, r8c4 is 1, r8c5 is 7, r8c6 is 9, r9c4 is 8, r9c5 is 4, r9c6 is 6.
 35. r9c9 is 2: it fits nowhere else in box 9.
     Uses r7c7 is 9, r7c4 is 2, r7c9 is 7, r8c7 is 8, r8c8 is 4, r8c9 is 6, r9c7 is 5, r9c8 is 3.
 36. r7c8 is 1: it fits nowhere else in box 9.
     Uses r7c7 is 9, r7c9 is 7, r8c7 is 8, r8c8 is 4, r8c9 is 6, r9c7 is 5, r9c8 is 3, r9c9 is 2.
 37. r7c5 is 5: it fits nowhere else in box 8.
     Uses r7c4 is 2, r7c6 is 3, r8c4 is 1, r8c5 is 7, r8c6 is 9, r9c4 is 8, r9c5 is 4, r9c6 is 6.
 38. r6c8 is 2: it fits nowhere else in box 6.
     Uses r4c7 is 3, r4c8 is 9, r4c9 is 4, r5c7 is 1, r5c8 is 6, r9c9 is 2, r6c7 is 7.
 39. r6c9 is 8: it fits nowhere else in box 6.
     Uses r4c7 is 3, r4c8 is 9, r4c9 is 4, r5c7 is 1, r5c8 is 6, r5c6 is 8, r6c7 is 7, r6c8 is 2.
 40. r5c9 is 5: it fits nowhere else in box 6.
     Uses r4c7 is 3, r4c8 is 9, r4c9 is 4, r5c7 is 1, r5c8 is 6, r6c7 is 7, r6c8 is 2, r6c9 is 8.
 41. r4c6 is 2: it fits nowhere else in box 5.
     Uses r4c4 is 7, r4c5 is 6, r5c4 is 9, r5c5 is 3, r5c6 is 8, r7c4 is 2, r1c5 is 2, r6c6 is 4.
 42. r6c5 is 1: it fits nowhere else in box 5.
     Uses r4c4 is 7, r4c5 is 6, r4c6 is 2, r5c4 is 9, r5c5 is 3, r5c6 is 8, r8c4 is 1, r6c6 is 4.
 43. r6c4 is 5: it fits nowhere else in box 5.
     Uses r4c4 is 7, r4c5 is 6, r4c6 is 2, r5c4 is 9, r5c5 is 3, r5c6 is 8, r6c5 is 1, r6c6 is 4.
 44. r5c1 is 2: it fits nowhere else in box 4.
     Uses r4c6 is 2, r8c2 is 2, r3c3 is 2, r5c2 is 4, r5c3 is 7, r6c1 is 9, r6c2 is 3, r6c3 is 6.
 45. r4c1 is 5: it fits nowhere else in box 4.
     Uses r3c2 is 5, r8c3 is 5, r5c1 is 2, r5c2 is 4, r5c3 is 7, r6c1 is 9, r6c2 is 3, r6c3 is 6.
 46. r4c2 is 8: it fits nowhere else in box 4.
     Uses r4c1 is 5, r2c3 is 8, r5c1 is 2, r5c2 is 4, r5c3 is 7, r6c1 is 9, r6c2 is 3, r6c3 is 6.
 47. r7c1 is 8: it fits nowhere else in box 7.
     Uses r4c2 is 8, r7c3 is 4, r8c1 is 3, r8c2 is 2, r8c3 is 5, r9c4 is 8, r9c3 is 9.
 48. r7c2 is 6: it fits nowhere else in box 7.
     Uses r7c1 is 8, r7c3 is 4, r8c1 is 3, r8c2 is 2, r8c3 is 5, r9c6 is 6, r9c3 is 9.
 49. r4c3 is 1: it fits nowhere else in box 4.
     Uses r4c1 is 5, r4c2 is 8, r5c1 is 2, r5c2 is 4, r5c3 is 7, r6c1 is 9, r6c2 is 3, r6c3 is 6.
 50. r1c8 is 8: it fits nowhere else in box 3.
     Uses r1c7 is 4, r6c9 is 8, r2c7 is 2, r2c8 is 5, r2c9 is 3, r3c7 is 6, r3c8 is 7.
 51. r3c6 is 1: it fits nowhere else in box 2.
     Uses r1c4 is 6, r1c5 is 2, r1c6 is 5, r2c4 is 4, r6c5 is 1, r2c6 is 7, r3c4 is 3.
 52. r1c9 is 1: it fits nowhere else in box 3.
     Uses r1c7 is 4, r1c8 is 8, r2c7 is 2, r2c8 is 5, r2c9 is 3, r3c7 is 6, r3c8 is 7, r3c6 is 1.
 53. r3c9 is 9: it fits nowhere else in box 3.
     Uses r1c7 is 4, r1c8 is 8, r1c9 is 1, r2c7 is 2, r2c8 is 5, r2c9 is 3, r3c7 is 6, r3c8 is 7.
 54. r3c5 is 8: it fits nowhere else in box 2.
     Uses r1c4 is 6, r1c5 is 2, r1c6 is 5, r2c4 is 4, r2c3 is 8, r2c6 is 7, r3c4 is 3, r3c6 is 1.
 55. r2c5 is 9: it fits nowhere else in box 2.
     Uses r1c4 is 6, r1c5 is 2, r1c6 is 5, r2c4 is 4, r2c6 is 7, r3c4 is 3, r3c5 is 8, r3c6 is 1.
 56. r2c1 is 6: it fits nowhere else in box 1.
     Uses r1c4 is 6, r7c2 is 6, r1c3 is 3, r2c3 is 8, r3c1 is 4, r3c2 is 5, r3c3 is 2.
 57. r2c2 is 1: it fits nowhere else in box 1.
     Uses r1c9 is 1, r1c3 is 3, r2c1 is 6, r2c3 is 8, r3c1 is 4, r3c2 is 5, r3c3 is 2.
 58. r9c1 is 1: it fits nowhere else in box 7.
     Uses r7c1 is 8, r7c2 is 6, r7c3 is 4, r8c1 is 3, r8c2 is 2, r8c3 is 5, r2c2 is 1, r9c3 is 9.
 59. r9c2 is 7: it fits nowhere else in box 7.
     Uses r7c1 is 8, r7c2 is 6, r7c3 is 4, r8c1 is 3, r8c2 is 2, r8c3 is 5, r9c1 is 1, r9c3 is 9.
 60. r1c1 is 7: it fits nowhere else in box 1.
     Uses r9c2 is 7, r1c3 is 3, r2c1 is 6, r2c2 is 1, r2c3 is 8, r3c1 is 4, r3c2 is 5, r3c3 is 2.
 61. r1c2 is 9: it fits nowhere else in box 1.
     Uses r1c1 is 7, r1c3 is 3, r2c1 is 6, r2c2 is 1, r2c3 is 8, r3c1 is 4, r3c2 is 5, r3c3 is 2.
