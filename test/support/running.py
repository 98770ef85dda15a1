"""Really runs generated programs, with the values that they're given."""
import itertools
import sys

FLAGS = [False, True]


class Nothing:
    """Like None, it's false without being zero. Unlike None, it can be compared with a number."""

    def __bool__(self):
        return False

    def __gt__(self, other):
        return False

    __ge__ = __gt__


class Luck:
    """Makes a different series of choices in each run, until all have been made."""

    def __init__(self):
        self.series, self.made = [], 0

    def pick(self, options):
        if self.made == len(self.series):
            self.series.append(len(options) - 1)
        self.made += 1
        return options[self.series[self.made - 1]]

    def has_more(self):
        while self.series and self.series[-1] == 0:
            self.series.pop()
        self.made = 0
        if self.series:
            self.series[-1] -= 1
        return bool(self.series)


def shown_by_line(source, arguments):
    """Calls `f` with every combination of the arguments, and returns the texts that each line shows."""
    shown = {}
    names = {"show": lambda text: shown.setdefault(sys._getframe(1).f_lineno, set()).add(text)}
    exec(source, names)
    for values in itertools.product(*arguments):
        names["f"](*values)
    return shown
