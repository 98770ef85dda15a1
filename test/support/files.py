"""Writes generated programs for the built program to read."""
import os


def write_files(sources):
    """Takes the source for each path, makes any folders that are missing, and returns `sources`."""
    for path, source in sources.items():
        os.makedirs(os.path.dirname(path) or ".", exist_ok=True)
        with open(path, "w", encoding="utf-8") as file:
            file.write(source)
    return sources


def write_numbered(folder, sources):
    """Writes them as 0.py, 1.py and so on, and returns the source for each path."""
    return write_files({f"{folder}/{at}.py": source for at, source in enumerate(sources)})


def write_pieces(path, *pieces):
    write_files({path: "".join(pieces)})
