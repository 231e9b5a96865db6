"""Writes out lessons as the page saves them, for the scripts beside this file.

A note is its key's number, so A0 is 1 and A4 is 49. A step's `more` is its wording or its pin.
"""


def tune(source, target, **more):
    return {"action": {"tune": {"from": source, "to": target}}, **more}


def check(first, second, **more):
    return {"action": {"check": {"from": first, "to": second}}, **more}


def remind(note, **more):
    return {"action": {"remind": note}, **more}


def with_ids(parts):
    return [{"id": number, **part} for number, part in enumerate(parts, start=1)]


def lesson(steps, stages=(), name="Lesson", **more):
    """Each of `stages` is its name, and how many steps come before it."""
    if stages:
        more["stages"] = with_ids({"name": title, "start": start} for title, start in stages)
    return {"name": name, "steps": with_ids(steps), **more}
