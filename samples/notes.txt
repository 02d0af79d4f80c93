1. Marc Bloch, Feudal Society (London, 1961), 45.
2. Ibid. Few now agree.
3. Idem, Strange Defeat (Oxford, 1949), 7.
4. Bloch, Feudal, 60; see also Bloch, supra note 3, at 9.
5. Bloch, op. cit., 12.
6. Duby, op. cit., 3.
7. Ibid., 4.
