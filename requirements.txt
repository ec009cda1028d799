# The old module needs only Python's standard library.
# files: legacy/probe_paths.py
