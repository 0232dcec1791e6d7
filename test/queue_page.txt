Target reached: difficulty 24 is within the 15 to 25 that was asked for.

Ann, Bo, Cal and Dev are in a queue. In what order?

  - Ann isn't 4th.
  - Dev isn't 2nd.
  - Ann isn't next to Cal.
  - Dev is somewhere ahead of Ann.

Hints
  1. Cal isn't 2nd: that would leave no place for Ann.
     Uses Ann isn't next to Cal, Ann isn't 4th.
  2. Dev isn't 3rd, Dev isn't 4th: that would leave no place for Ann.
     Uses Dev is somewhere ahead of Ann, Ann isn't 4th.
  3. Dev is 1st: no other place is left.
     Uses Dev isn't 2nd, Dev isn't 3rd, Dev isn't 4th.
  4. Ann isn't 3rd: that would leave no place for Cal.
     Uses Ann isn't next to Cal, Dev is 1st.
  5. Ann is 2nd: no other place is left.
     Uses Dev is 1st, Ann isn't 3rd, Ann isn't 4th.
  6. Cal isn't 3rd: that would leave no place for Ann.
     Uses Ann isn't next to Cal, Ann is 2nd.
  7. Bo is 3rd: no one else can be.
     Uses Ann is 2nd, Cal isn't 3rd, Dev is 1st.
  8. Cal is 4th: no other place is left.
     Uses Dev is 1st, Ann is 2nd, Bo is 3rd.
