"""Writes and reads sheets. Here a sheet is a list of its lines' objects."""

import json
import pathlib


def line_of(probe, result):
    return probe._asdict() | {"result": result}


def save(sheet):
    pathlib.Path("sheet.jsonl").write_text("".join(json.dumps(line) + "\n" for line in sheet))
    return "sheet.jsonl"


def read_sheet(text):
    return [json.loads(line) for line in text.splitlines()]
