# files: mission/inscriptions.py
