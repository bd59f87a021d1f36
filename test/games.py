"""The ends of the links that the scripts open. They're all from `lost_game` in helpers.tests."""

LOST_GAME = "#duel-000000050002261c243c2a3b19601a3725401d411f0b491b2f202c2d114a833faaa5z"
MOVE_19 = "#duel-000000050002261c243c2a3b19601a3725401d411f0b491b2f57624b35z"

# Its start, which is the duel of a first visit.
FIRST_DUEL = "#duel-00000005000259070264z"

# Its moves between two friends, just before and just after a flip of B3 that exposes three liars.
BEFORE_FLIP = "#duel-000000050000261c243c2a3b19601a3725401d411f3dba0ce4z"
AFTER_FLIP = "#duel-000000050000261c243c2a3b19601a3725401d411f0be28aaa68z"
