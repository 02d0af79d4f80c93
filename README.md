# Spell Out Every Ibid

Rewrites scholarly footnotes so that each citation stands alone.
