Target reached: difficulty 389 is within the 300 to 700 that was asked for.

Put 1 to 9 in every row, column and box. r2c3 means row 2, column 3.

  .  9  .    .  .  .    4  .  1
  .  .  8    4  .  .    .  5  3
  .  .  .    3  .  .    .  7  9

  .  .  1    7  .  2    .  .  .
  .  4  .    .  .  .    .  6  .
  .  .  .    5  .  4    7  .  .

  8  6  .    .  .  3    .  .  .
  3  2  .    .  .  9    8  .  .
  1  .  9    .  .  .    .  3  .

Hints
  1. r1c8 is 8: it fits nowhere else in box 3.
     Uses r1c7 is 4, r1c9 is 1, r8c7 is 8, r2c8 is 5, r2c9 is 3, r3c8 is 7, r3c9 is 9.
  2. r2c5 is 9: it fits nowhere else in box 2.
     Uses r1c2 is 9, r8c6 is 9, r2c4 is 4, r3c4 is 3, r3c9 is 9.
  3. r5c4 is 9: it fits nowhere else in box 5.
     Uses r4c4 is 7, r2c5 is 9, r4c6 is 2, r8c6 is 9, r6c4 is 5, r6c6 is 4.
  4. r1c3 is 3: it fits nowhere else in box 1.
     Uses r8c1 is 3, r1c2 is 9, r2c9 is 3, r2c3 is 8, r3c4 is 3.
  5. r9c4 is 8: it fits nowhere else in column 4.
     Uses r1c8 is 8, r2c4 is 4, r3c4 is 3, r4c4 is 7, r5c4 is 9, r6c4 is 5, r7c1 is 8, r8c7 is 8.
  6. r3c1 is 4: it fits nowhere else in column 1.
     Uses r1c7 is 4, r2c4 is 4, r5c2 is 4, r7c1 is 8, r8c1 is 3, r9c1 is 1.
  7. r1c5 isn't 6, r3c5 isn't 6, r8c5 isn't 6, r9c5 isn't 6: that would leave it no place in box 5.
     Uses r4c4 is 7, r4c6 is 2, r5c4 is 9, r5c8 is 6, r6c4 is 5, r6c6 is 4.
  8. r5c7 isn't 2, r7c7 isn't 2, r9c7 isn't 2: that would leave it no place in box 3.
     Uses r1c7 is 4, r1c8 is 8, r1c9 is 1, r2c8 is 5, r2c9 is 3, r3c8 is 7, r3c9 is 9.
  9. r9c7 isn't 6: that would leave it no place in box 3.
     Uses r1c7 is 4, r1c8 is 8, r1c9 is 1, r2c8 is 5, r2c9 is 3, r3c8 is 7, r3c9 is 9.
 10. r9c7 is 5: no other number fits there.
     Uses r9c1 is 1, r9c7 isn't 2, r9c8 is 3, r1c7 is 4, r9c7 isn't 6, r6c7 is 7, r8c7 is 8, r9c3 is 9.
 11. r9c2 is 7: no other number fits there.
     Uses r9c1 is 1, r8c2 is 2, r8c1 is 3, r5c2 is 4, r9c7 is 5, r7c2 is 6, r7c1 is 8, r9c3 is 9.
 12. r5c3 is 7: it fits nowhere else in column 3.
     Uses r1c3 is 3, r2c3 is 8, r3c8 is 7, r4c3 is 1, r6c7 is 7, r9c2 is 7, r9c3 is 9.
 13. r2c2 is 1: no other number fits there.
     Uses r8c2 is 2, r1c3 is 3, r3c1 is 4, r2c8 is 5, r7c2 is 6, r9c2 is 7, r2c3 is 8, r1c2 is 9.
 14. r3c2 is 5: no other number fits there.
     Uses r2c2 is 1, r8c2 is 2, r1c3 is 3, r3c1 is 4, r7c2 is 6, r9c2 is 7, r2c3 is 8, r1c2 is 9.
 15. r1c6 is 5: it fits nowhere else in column 6.
     Uses r2c8 is 5, r3c2 is 5, r4c6 is 2, r6c4 is 5, r6c6 is 4, r7c6 is 3, r8c6 is 9, r9c7 is 5.
 16. r2c6 is 7: it fits nowhere else in column 6.
     Uses r1c6 is 5, r3c8 is 7, r4c6 is 2, r4c4 is 7, r6c6 is 4, r7c6 is 3, r8c6 is 9, r9c2 is 7.
 17. r1c1 is 7: it fits nowhere else in box 1.
     Uses r1c2 is 9, r1c3 is 3, r2c6 is 7, r2c2 is 1, r2c3 is 8, r3c1 is 4, r3c2 is 5, r5c3 is 7.
 18. r1c4 is 6: it fits nowhere else in row 1.
     Uses r1c1 is 7, r1c2 is 9, r1c3 is 3, r1c5 isn't 6, r1c6 is 5, r1c7 is 4, r1c8 is 8, r1c9 is 1.
 19. r9c6 is 6: it fits nowhere else in box 8.
     Uses r1c4 is 6, r7c2 is 6, r7c6 is 3, r8c5 isn't 6, r8c6 is 9, r9c4 is 8, r9c5 isn't 6.
 20. r8c9 is 6: it fits nowhere else in box 9.
     Uses r7c2 is 6, r5c8 is 6, r8c7 is 8, r9c7 is 5, r9c8 is 3, r9c6 is 6.
 21. r7c9 is 7: it fits nowhere else in box 9.
     Uses r6c7 is 7, r3c8 is 7, r8c7 is 8, r8c9 is 6, r9c7 is 5, r9c8 is 3, r9c2 is 7.
 22. r8c5 is 7: it fits nowhere else in box 8.
     Uses r4c4 is 7, r7c9 is 7, r7c6 is 3, r8c6 is 9, r9c4 is 8, r9c2 is 7, r9c6 is 6.
 23. r7c5 is 5: it fits nowhere else in box 8.
     Uses r6c4 is 5, r7c6 is 3, r8c5 is 7, r8c6 is 9, r9c4 is 8, r9c7 is 5, r9c6 is 6.
 24. r9c5 is 4: it fits nowhere else in box 8.
     Uses r2c4 is 4, r7c5 is 5, r7c6 is 3, r8c5 is 7, r8c6 is 9, r9c4 is 8, r9c6 is 6.
 25. r7c4 is 2: it fits nowhere else in box 8.
     Uses r7c5 is 5, r7c6 is 3, r8c2 is 2, r8c5 is 7, r8c6 is 9, r9c4 is 8, r9c5 is 4, r9c6 is 6.
 26. r9c9 is 2: it fits nowhere else in box 9.
     Uses r7c4 is 2, r7c9 is 7, r8c7 is 8, r8c2 is 2, r8c9 is 6, r9c7 is 5, r9c8 is 3.
 27. r8c4 is 1: it fits nowhere else in box 8.
     Uses r7c4 is 2, r7c5 is 5, r7c6 is 3, r8c5 is 7, r8c6 is 9, r9c4 is 8, r9c5 is 4, r9c6 is 6.
 28. r8c3 is 5: it fits nowhere else in box 7.
     Uses r7c1 is 8, r7c2 is 6, r7c5 is 5, r8c1 is 3, r8c2 is 2, r9c1 is 1, r9c2 is 7, r9c3 is 9.
 29. r7c3 is 4: it fits nowhere else in box 7.
     Uses r7c1 is 8, r7c2 is 6, r8c1 is 3, r8c2 is 2, r8c3 is 5, r9c1 is 1, r9c2 is 7, r9c3 is 9.
 30. r8c8 is 4: it fits nowhere else in box 9.
     Uses r1c7 is 4, r7c3 is 4, r7c9 is 7, r8c7 is 8, r8c9 is 6, r9c7 is 5, r9c8 is 3, r9c9 is 2.
 31. r6c8 is 2: it fits nowhere else in box 6.
     Uses r4c6 is 2, r9c9 is 2, r5c7 isn't 2, r5c8 is 6, r6c7 is 7.
 32. r5c7 is 1: it fits nowhere else in box 6.
     Uses r4c3 is 1, r1c9 is 1, r5c8 is 6, r6c7 is 7, r6c8 is 2.
 33. r7c8 is 1: it fits nowhere else in box 9.
     Uses r5c7 is 1, r7c9 is 7, r8c7 is 8, r8c8 is 4, r8c9 is 6, r9c7 is 5, r9c8 is 3, r9c9 is 2.
 34. r7c7 is 9: it fits nowhere else in box 9.
     Uses r7c8 is 1, r7c9 is 7, r8c7 is 8, r8c8 is 4, r8c9 is 6, r9c7 is 5, r9c8 is 3, r9c9 is 2.
 35. r4c7 is 3: it fits nowhere else in box 6.
     Uses r9c8 is 3, r2c9 is 3, r5c7 is 1, r5c8 is 6, r6c7 is 7, r6c8 is 2.
 36. r4c9 is 4: it fits nowhere else in box 6.
     Uses r4c7 is 3, r8c8 is 4, r5c7 is 1, r5c8 is 6, r5c2 is 4, r6c7 is 7, r6c8 is 2, r6c6 is 4.
 37. r5c9 is 5: it fits nowhere else in box 6.
     Uses r4c7 is 3, r2c8 is 5, r4c9 is 4, r5c7 is 1, r5c8 is 6, r6c7 is 7, r6c8 is 2, r6c4 is 5.
 38. r6c9 is 8: it fits nowhere else in box 6.
     Uses r4c7 is 3, r1c8 is 8, r4c9 is 4, r5c7 is 1, r5c8 is 6, r5c9 is 5, r6c7 is 7, r6c8 is 2.
 39. r4c8 is 9: it fits nowhere else in box 6.
     Uses r4c7 is 3, r4c9 is 4, r5c7 is 1, r5c8 is 6, r5c9 is 5, r6c7 is 7, r6c8 is 2, r6c9 is 8.
 40. r6c5 is 1: it fits nowhere else in box 5.
     Uses r4c4 is 7, r4c3 is 1, r4c6 is 2, r5c4 is 9, r5c7 is 1, r6c4 is 5, r6c6 is 4.
 41. r5c5 is 3: it fits nowhere else in box 5.
     Uses r4c4 is 7, r4c7 is 3, r4c6 is 2, r5c4 is 9, r7c6 is 3, r6c4 is 5, r6c5 is 1, r6c6 is 4.
 42. r4c5 is 6: it fits nowhere else in box 5.
     Uses r4c4 is 7, r4c6 is 2, r5c4 is 9, r5c5 is 3, r9c6 is 6, r6c4 is 5, r6c5 is 1, r6c6 is 4.
 43. r5c6 is 8: it fits nowhere else in box 5.
     Uses r4c4 is 7, r4c5 is 6, r4c6 is 2, r5c4 is 9, r5c5 is 3, r6c4 is 5, r6c5 is 1, r6c6 is 4.
 44. r5c1 is 2: it fits nowhere else in box 4.
     Uses r4c6 is 2, r8c2 is 2, r4c3 is 1, r5c2 is 4, r5c3 is 7, r6c8 is 2.
 45. r6c2 is 3: it fits nowhere else in box 4.
     Uses r8c1 is 3, r4c7 is 3, r4c3 is 1, r5c1 is 2, r5c2 is 4, r5c3 is 7, r1c3 is 3.
 46. r4c1 is 5: it fits nowhere else in box 4.
     Uses r3c2 is 5, r4c3 is 1, r5c1 is 2, r5c2 is 4, r5c3 is 7, r6c4 is 5, r6c2 is 3, r8c3 is 5.
 47. r4c2 is 8: it fits nowhere else in box 4.
     Uses r4c1 is 5, r4c3 is 1, r5c1 is 2, r5c2 is 4, r5c3 is 7, r7c1 is 8, r6c2 is 3, r2c3 is 8.
 48. r6c1 is 9: it fits nowhere else in box 4.
     Uses r4c1 is 5, r4c2 is 8, r4c3 is 1, r5c1 is 2, r5c2 is 4, r5c3 is 7, r6c2 is 3, r9c3 is 9.
 49. r6c3 is 6: it fits nowhere else in box 4.
     Uses r4c1 is 5, r4c2 is 8, r4c3 is 1, r5c1 is 2, r5c2 is 4, r5c3 is 7, r6c1 is 9, r6c2 is 3.
 50. r3c6 is 1: it fits nowhere else in box 2.
     Uses r1c4 is 6, r6c5 is 1, r1c6 is 5, r2c4 is 4, r2c5 is 9, r2c6 is 7, r3c4 is 3.
 51. r3c5 is 8: it fits nowhere else in box 2.
     Uses r1c4 is 6, r1c8 is 8, r1c6 is 5, r2c4 is 4, r2c5 is 9, r2c6 is 7, r3c4 is 3, r3c6 is 1.
 52. r1c5 is 2: it fits nowhere else in box 2.
     Uses r1c4 is 6, r1c6 is 5, r2c4 is 4, r2c5 is 9, r2c6 is 7, r3c4 is 3, r3c5 is 8, r3c6 is 1.
 53. r3c3 is 2: it fits nowhere else in box 1.
     Uses r1c1 is 7, r1c2 is 9, r1c3 is 3, r5c1 is 2, r2c2 is 1, r2c3 is 8, r3c1 is 4, r3c2 is 5.
 54. r2c7 is 2: it fits nowhere else in box 3.
     Uses r1c7 is 4, r1c8 is 8, r1c9 is 1, r2c8 is 5, r2c9 is 3, r3c3 is 2, r3c8 is 7, r3c9 is 9.
 55. r3c7 is 6: it fits nowhere else in box 3.
     Uses r1c7 is 4, r1c8 is 8, r1c9 is 1, r2c7 is 2, r2c8 is 5, r2c9 is 3, r3c8 is 7, r3c9 is 9.
 56. r2c1 is 6: it fits nowhere else in box 1.
     Uses r1c1 is 7, r1c2 is 9, r1c3 is 3, r2c2 is 1, r2c3 is 8, r3c1 is 4, r3c2 is 5, r3c3 is 2.
