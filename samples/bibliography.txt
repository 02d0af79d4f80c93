Bloch, Marc. Feudal Society. Translated by L. A. Manyon. London, 1961.
———. Strange Defeat. Oxford, 1949.
CJ = Journals of the House of Commons
