# files: legacy/godown.py
