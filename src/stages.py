"""Works out the order in which to walk the files' top levels.

A statement comes after those that set the globals which it may read. So where files import each
other, their top levels are walked a piece at a time.
"""
from collections import defaultdict, namedtuple

# One statement at the top of a file, with the variables that it reads as it runs.
Step = namedtuple("Step", "block reads")


def postorder(starts, following):
    """Lists each node after those that follow from it, as far as cycles allow."""
    order, seen, stack = [], set(), [(None, iter(starts))]
    while stack:
        node, rest = stack[-1]
        for other in rest:
            if other not in seen:
                seen.add(other)
                stack.append((other, iter(following(other))))
                break
        else:
            order.append(stack.pop()[0])
    return order[:-1]


def reached(starts, links):
    found = pending = set(starts)
    while pending := set().union(*(links[node] for node in pending if node in links)) - found:
        found |= pending
    return found


class Planner:
    """Only variables of top levels count, including those of their classes."""

    def __init__(self, count):
        self.steps, self.owners = [[] for _ in range(count)], {}

        # How many steps of its file have to run before each variable is set for good.
        self.ready = defaultdict(int)

        # The variables that are named in what each one is assigned, such as a function's body.
        self.leads = defaultdict(set)

        # What the current step names, in order, and what it reads and writes as it runs.
        self.mentions, self.reads, self.writes = [], set(), []

    def mention(self, file, variable, owner, is_run, is_written=False):
        self.owners[variable] = owner
        self.mentions.append(variable)
        if is_run:
            self.reads.add(variable)
        if is_run and is_written and owner == file:
            self.writes.append(variable)
            self.ready[variable] = len(self.steps[file]) + 1

    def mark(self):
        return len(self.mentions), len(self.writes)

    def end_definition(self, mark):
        for variable in self.writes[mark[1] :]:
            self.leads[variable].update(self.mentions[mark[0] :])

    def end_step(self, file, block):
        self.steps[file].append(Step(block, self.reads))
        self.mentions, self.reads, self.writes = [], set(), []

    def files_of(self, variables):
        return {self.owners[variable] for variable in reached(variables, self.leads)}

    def plan(self):
        """Returns the stages, as (file, block, is_last)."""
        files = range(len(self.steps))
        at_top = {file: self.files_of(set().union(*(step.reads for step in self.steps[file]))) for file in files}

        self.done, self.running, self.stages = [0 for _ in files], set(), []
        for file in postorder(files, lambda file: sorted(at_top[file])):
            stack = [self.advance(file, len(self.steps[file]), at_top)]
            while stack:
                if wanted := next(stack[-1], None):
                    stack.append(self.advance(*wanted, at_top))
                else:
                    stack.pop()
            self.add(file, [], is_last=True)
        return self.stages

    def advance(self, file, end, at_top):
        """Adds a file's steps up to `end`. It yields each (file, end) that has to come first."""
        self.running.add(file)
        unfinished = {other for other in at_top[file] if self.done[other] < len(self.steps[other])} - self.running
        for step in self.steps[file][self.done[file] : end]:
            for variable in sorted(reached(step.reads, self.leads)) if unfinished else ():
                owner = self.owners[variable]
                if owner in unfinished and self.done[owner] < self.ready[variable]:
                    yield owner, self.ready[variable]
            self.add(file, step.block)
            self.done[file] += 1
        self.running.remove(file)

    def add(self, file, block, is_last=False):
        earlier = self.stages.pop()[1] if self.stages and self.stages[-1][0] == file else []
        earlier += block
        self.stages.append((file, earlier, is_last))
