# files: legacy/gap_table.py
