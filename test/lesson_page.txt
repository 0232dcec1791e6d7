Target reached: difficulty 380 is within the 300 to 700 that was asked for.

Put 1 to 9 in every row, column and box. r2c3 means row 2, column 3.

  .  .  .    6  .  5    .  .  .
  .  .  8    4  .  .    .  .  3
  4  .  2    .  8  .    6  7  .

  .  8  .    .  6  2    .  .  .
  .  .  7    .  .  .    1  .  .
  .  .  .    5  1  .    .  2  .

  .  6  4    .  5  .    9  .  7
  3  .  .    .  .  9    8  .  .
  .  .  .    8  .  6    .  .  .

Hints
  1. r7c1 is 8: it fits nowhere else in box 7.
     Uses r7c2 is 6, r7c3 is 4, r8c1 is 3, r4c2 is 8, r2c3 is 8, r9c4 is 8.
  2. r2c1 is 6: it fits nowhere else in box 1.
     Uses r1c4 is 6, r7c2 is 6, r2c3 is 8, r3c1 is 4, r3c3 is 2.
  3. r6c3 is 6: it fits nowhere else in box 4.
     Uses r2c1 is 6, r4c2 is 8, r4c5 is 6, r7c2 is 6, r5c3 is 7.
  4. r7c4 is 2: it fits nowhere else in row 7.
     Uses r7c1 is 8, r7c2 is 6, r7c3 is 4, r7c5 is 5, r4c6 is 2, r7c7 is 9, r6c8 is 2, r7c9 is 7.
  5. r6c1 is 9: no other number fits there.
     Uses r6c5 is 1, r6c8 is 2, r8c1 is 3, r3c1 is 4, r6c4 is 5, r6c3 is 6, r5c3 is 7, r4c2 is 8.
  6. r5c5 isn't 4: that would leave it no place in box 8.
     Uses r7c4 is 2, r7c5 is 5, r7c3 is 4, r2c4 is 4, r8c6 is 9, r9c4 is 8, r9c6 is 6.
  7. r5c2 isn't 5, r8c2 isn't 5, r9c2 isn't 5: that would leave it no place in box 1.
     Uses r1c6 is 5, r2c1 is 6, r2c3 is 8, r3c1 is 4, r3c3 is 2.
  8. r5c8 isn't 4, r5c9 isn't 4, r6c7 isn't 4, r6c9 isn't 4: that would leave it no place in row 4.
     Uses r3c1 is 4, r4c2 is 8, r7c3 is 4, r2c4 is 4, r4c5 is 6, r4c6 is 2.
  9. r6c9 is 8: no other number fits there.
     Uses r5c7 is 1, r6c8 is 2, r2c9 is 3, r6c9 isn't 4, r6c4 is 5, r6c3 is 6, r7c9 is 7, r6c1 is 9.
 10. r5c6 is 8: it fits nowhere else in box 5.
     Uses r9c4 is 8, r4c5 is 6, r4c6 is 2, r3c5 is 8, r6c4 is 5, r6c5 is 1, r6c9 is 8.
 11. r6c6 is 4: it fits nowhere else in box 5.
     Uses r2c4 is 4, r4c5 is 6, r4c6 is 2, r5c5 isn't 4, r5c6 is 8, r6c4 is 5, r6c5 is 1.
 12. r4c4 is 7: it fits nowhere else in box 5.
     Uses r4c5 is 6, r4c6 is 2, r5c3 is 7, r5c6 is 8, r6c4 is 5, r6c5 is 1, r6c6 is 4.
 13. r6c7 is 7: it fits nowhere else in box 6.
     Uses r4c4 is 7, r3c8 is 7, r7c9 is 7, r5c7 is 1, r6c8 is 2, r6c9 is 8.
 14. r5c2 is 4: it fits nowhere else in box 4.
     Uses r3c1 is 4, r4c2 is 8, r7c3 is 4, r5c3 is 7, r6c1 is 9, r6c6 is 4, r6c3 is 6.
 15. r5c1 is 2: it fits nowhere else in box 4.
     Uses r4c6 is 2, r4c2 is 8, r3c3 is 2, r5c2 is 4, r5c3 is 7, r6c1 is 9, r6c8 is 2, r6c3 is 6.
 16. r1c8 is 8: it fits nowhere else in box 3.
     Uses r8c7 is 8, r6c9 is 8, r2c3 is 8, r2c9 is 3, r3c7 is 6, r3c8 is 7.
 17. r2c6 is 7: it fits nowhere else in column 6.
     Uses r1c6 is 5, r3c8 is 7, r4c6 is 2, r5c6 is 8, r6c6 is 4, r7c9 is 7, r8c6 is 9, r9c6 is 6.
 18. r6c2 is 3: it fits nowhere else in row 6.
     Uses r6c1 is 9, r6c3 is 6, r6c4 is 5, r6c5 is 1, r6c6 is 4, r6c7 is 7, r6c8 is 2, r6c9 is 8.
 19. r1c3 is 3: it fits nowhere else in box 1.
     Uses r8c1 is 3, r6c2 is 3, r2c1 is 6, r2c3 is 8, r3c1 is 4, r3c3 is 2.
 20. r9c3 is 9: it fits nowhere else in column 3.
     Uses r1c3 is 3, r2c3 is 8, r3c3 is 2, r6c1 is 9, r5c3 is 7, r6c3 is 6, r7c3 is 4, r8c6 is 9.
 21. r8c4 is 1: no other number fits there.
     Uses r7c4 is 2, r8c1 is 3, r2c4 is 4, r7c5 is 5, r9c6 is 6, r4c4 is 7, r9c4 is 8, r8c6 is 9.
 22. r3c6 is 1: it fits nowhere else in box 2.
     Uses r1c4 is 6, r6c5 is 1, r1c6 is 5, r2c4 is 4, r2c6 is 7, r8c4 is 1, r3c5 is 8.
 23. r3c4 is 3: it fits nowhere else in box 2.
     Uses r1c4 is 6, r1c3 is 3, r1c6 is 5, r2c4 is 4, r2c9 is 3, r2c6 is 7, r3c5 is 8, r3c6 is 1.
 24. r5c5 is 3: it fits nowhere else in box 5.
     Uses r4c4 is 7, r4c5 is 6, r4c6 is 2, r3c4 is 3, r5c6 is 8, r6c4 is 5, r6c5 is 1, r6c6 is 4.
 25. r7c6 is 3: it fits nowhere else in box 8.
     Uses r7c4 is 2, r7c5 is 5, r8c4 is 1, r5c5 is 3, r8c6 is 9, r9c4 is 8, r9c6 is 6.
 26. r5c4 is 9: it fits nowhere else in box 5.
     Uses r4c4 is 7, r4c5 is 6, r4c6 is 2, r5c5 is 3, r5c6 is 8, r6c4 is 5, r6c5 is 1, r6c6 is 4.
 27. r4c3 is 1: it fits nowhere else in column 3.
     Uses r1c3 is 3, r2c3 is 8, r3c3 is 2, r5c3 is 7, r6c3 is 6, r7c3 is 4, r8c4 is 1, r9c3 is 9.
 28. r4c1 is 5: it fits nowhere else in box 4.
     Uses r4c2 is 8, r4c3 is 1, r5c1 is 2, r5c2 is 4, r5c3 is 7, r6c1 is 9, r6c2 is 3, r6c3 is 6.
 29. r8c3 is 5: it fits nowhere else in box 7.
     Uses r7c1 is 8, r7c2 is 6, r7c3 is 4, r8c1 is 3, r8c2 isn't 5, r4c1 is 5, r9c2 isn't 5, r9c3 is 9.
 30. r7c8 is 1: it fits nowhere else in row 7.
     Uses r7c1 is 8, r7c2 is 6, r7c3 is 4, r7c4 is 2, r7c5 is 5, r7c6 is 3, r7c7 is 9, r7c9 is 7.
 31. r1c9 is 1: it fits nowhere else in box 3.
     Uses r5c7 is 1, r1c8 is 8, r7c8 is 1, r2c9 is 3, r3c7 is 6, r3c8 is 7, r3c6 is 1.
 32. r1c7 is 4: it fits nowhere else in box 3.
     Uses r1c8 is 8, r1c9 is 1, r2c4 is 4, r2c9 is 3, r3c7 is 6, r3c8 is 7, r3c1 is 4.
 33. r2c7 is 2: it fits nowhere else in box 3.
     Uses r1c7 is 4, r1c8 is 8, r1c9 is 1, r6c8 is 2, r2c9 is 3, r3c7 is 6, r3c8 is 7, r3c3 is 2.
 34. r1c5 is 2: it fits nowhere else in box 2.
     Uses r1c4 is 6, r1c6 is 5, r2c4 is 4, r2c7 is 2, r2c6 is 7, r3c4 is 3, r3c5 is 8, r3c6 is 1.
 35. r2c5 is 9: it fits nowhere else in box 2.
     Uses r1c4 is 6, r1c5 is 2, r1c6 is 5, r2c4 is 4, r2c6 is 7, r3c4 is 3, r3c5 is 8, r3c6 is 1.
 36. r3c9 is 9: it fits nowhere else in box 3.
     Uses r1c7 is 4, r1c8 is 8, r1c9 is 1, r2c7 is 2, r2c5 is 9, r2c9 is 3, r3c7 is 6, r3c8 is 7.
 37. r4c8 is 9: it fits nowhere else in box 6.
     Uses r7c7 is 9, r3c9 is 9, r5c7 is 1, r5c4 is 9, r6c7 is 7, r6c8 is 2, r6c9 is 8.
 38. r4c7 is 3: it fits nowhere else in box 6.
     Uses r4c8 is 9, r2c9 is 3, r5c7 is 1, r5c5 is 3, r6c7 is 7, r6c8 is 2, r6c9 is 8.
 39. r9c8 is 3: it fits nowhere else in box 9.
     Uses r7c7 is 9, r7c8 is 1, r7c9 is 7, r8c7 is 8, r8c1 is 3, r2c9 is 3, r4c7 is 3.
 40. r4c9 is 4: it fits nowhere else in box 6.
     Uses r4c7 is 3, r4c8 is 9, r5c7 is 1, r5c2 is 4, r6c7 is 7, r6c8 is 2, r6c9 is 8.
 41. r8c8 is 4: it fits nowhere else in box 9.
     Uses r7c7 is 9, r7c8 is 1, r7c9 is 7, r8c7 is 8, r4c9 is 4, r1c7 is 4, r9c8 is 3.
 42. r8c9 is 6: it fits nowhere else in box 9.
     Uses r7c7 is 9, r7c8 is 1, r7c9 is 7, r8c7 is 8, r8c8 is 4, r3c7 is 6, r9c8 is 3, r9c6 is 6.
 43. r9c9 is 2: it fits nowhere else in box 9.
     Uses r7c7 is 9, r7c8 is 1, r7c9 is 7, r8c7 is 8, r8c8 is 4, r8c9 is 6, r2c7 is 2, r9c8 is 3.
 44. r9c7 is 5: it fits nowhere else in box 9.
     Uses r7c7 is 9, r7c8 is 1, r7c9 is 7, r8c7 is 8, r8c8 is 4, r8c9 is 6, r9c8 is 3, r9c9 is 2.
 45. r9c5 is 4: it fits nowhere else in box 8.
     Uses r7c4 is 2, r7c5 is 5, r7c6 is 3, r8c4 is 1, r8c8 is 4, r8c6 is 9, r9c4 is 8, r9c6 is 6.
 46. r8c5 is 7: it fits nowhere else in box 8.
     Uses r7c4 is 2, r7c5 is 5, r7c6 is 3, r8c4 is 1, r8c6 is 9, r9c4 is 8, r9c5 is 4, r9c6 is 6.
 47. r8c2 is 2: it fits nowhere else in box 7.
     Uses r7c1 is 8, r7c2 is 6, r7c3 is 4, r8c1 is 3, r8c3 is 5, r5c1 is 2, r9c9 is 2, r9c3 is 9.
 48. r5c8 is 6: it fits nowhere else in box 6.
     Uses r4c7 is 3, r4c8 is 9, r4c9 is 4, r5c7 is 1, r8c9 is 6, r6c7 is 7, r6c8 is 2, r6c9 is 8.
 49. r5c9 is 5: it fits nowhere else in box 6.
     Uses r4c7 is 3, r4c8 is 9, r4c9 is 4, r5c7 is 1, r5c8 is 6, r6c7 is 7, r6c8 is 2, r6c9 is 8.
 50. r2c8 is 5: it fits nowhere else in box 3.
     Uses r1c7 is 4, r1c8 is 8, r1c9 is 1, r2c7 is 2, r2c9 is 3, r3c7 is 6, r3c8 is 7, r3c9 is 9.
 51. r2c2 is 1: it fits nowhere else in box 1.
     Uses r1c9 is 1, r1c3 is 3, r2c1 is 6, r2c3 is 8, r3c1 is 4, r3c6 is 1, r3c3 is 2.
 52. r9c1 is 1: it fits nowhere else in box 7.
     Uses r7c1 is 8, r7c2 is 6, r7c3 is 4, r8c1 is 3, r8c2 is 2, r8c3 is 5, r2c2 is 1, r9c3 is 9.
 53. r9c2 is 7: it fits nowhere else in box 7.
     Uses r7c1 is 8, r7c2 is 6, r7c3 is 4, r8c1 is 3, r8c2 is 2, r8c3 is 5, r9c1 is 1, r9c3 is 9.
 54. r3c2 is 5: it fits nowhere else in box 1.
     Uses r4c1 is 5, r1c6 is 5, r1c3 is 3, r2c1 is 6, r2c2 is 1, r2c3 is 8, r3c1 is 4, r3c3 is 2.
 55. r1c1 is 7: it fits nowhere else in box 1.
     Uses r9c2 is 7, r1c3 is 3, r2c1 is 6, r2c2 is 1, r2c3 is 8, r3c1 is 4, r3c2 is 5, r3c3 is 2.
 56. r1c2 is 9: it fits nowhere else in box 1.
     Uses r1c1 is 7, r1c3 is 3, r2c1 is 6, r2c2 is 1, r2c3 is 8, r3c1 is 4, r3c2 is 5, r3c3 is 2.
