# files: legacy/margin_call.py
