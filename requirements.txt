# The yard module needs only the standard library.
# files: legacy/yard.py
