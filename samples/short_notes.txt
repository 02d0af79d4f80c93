1. Bloch, Feudal, 45.
2. Bloch, op. cit., 46.
3. CJ, ii, 45.
4. Ibid., 47. The CJ says no more.
