"""Works out the order in which to walk the files' top levels.

A statement comes after those that set the globals which it may read. So where files import each
other, their top levels are walked a piece at a time.
"""
from collections import defaultdict, namedtuple

# One statement at the top of a file, with the variables that it reads itself. If it `has_call`, it may
# also read all that those lead to. One that `is_import` takes whatever is there by then.
Step = namedtuple("Step", "block reads has_call is_import")


def postorder(starts, following):
    """Lists each node after those that follow from it, as far as cycles allow."""
    order, seen, stack = [], set(), [(None, iter(starts))]
    while stack:
        node, rest = stack[-1]
        for other in rest:
            if other not in seen:
                seen.add(other)
                stack.append((other, iter(following(other))))
                break
        else:
            order.append(stack.pop()[0])
    return order[:-1]


def reached(starts, links):
    found = pending = set(starts)
    while pending := set().union(*(links[node] for node in pending if node in links)) - found:
        found |= pending
    return found


class Planner:
    """Only variables of top levels count, including those of their classes."""

    def __init__(self, count):
        self.steps, self.owners = [[] for _ in range(count)], {}

        # How many steps of its file have to run before each variable is set for good.
        self.ready = defaultdict(int)

        # The variables that are named in what each one is assigned, such as a function's body.
        self.leads = defaultdict(set)

        # What the current step names, in order, and what it reads and writes as it runs.
        self.mentions, self.reads, self.writes, self.has_call = [], set(), [], False

    def read(self, variable, owner, is_run):
        self.owners[variable] = owner
        self.mentions.append(variable)
        if is_run:
            self.reads.add(variable)

    def write(self, variable, file):
        self.writes.append(variable)
        self.ready[variable] = len(self.steps[file]) + 1

    def mark(self):
        return len(self.mentions), len(self.writes)

    def end_definition(self, mark):
        for variable in self.writes[mark[1] :]:
            self.leads[variable].update(self.mentions[mark[0] :])

    def end_step(self, file, block, is_import):
        self.steps[file].append(Step(block, self.reads, self.has_call, is_import))
        self.mentions, self.reads, self.writes, self.has_call = [], set(), [], False

    def all_reads(self, step):
        return sorted(step.reads) + sorted(reached(step.reads, self.leads) - step.reads if step.has_call else ())

    def files_read(self, steps):
        called = reached(set().union(*(step.reads for step in steps if step.has_call)), self.leads)
        return {self.owners[variable] for variable in called.union(*(step.reads for step in steps))}

    def plan(self):
        """Returns the stages, as (file, block, is_last)."""
        files = range(len(self.steps))
        at_top = [self.files_read(steps) for steps in self.steps]

        self.done, self.running, self.stages = [0 for _ in files], set(), []
        for file in postorder(files, lambda file: sorted(at_top[file])):
            stack = [self.advance(file, len(self.steps[file]), at_top, can_wait=False)]
            while stack:
                if wanted := next(stack[-1], None):
                    stack.append(self.advance(*wanted, at_top))
                else:
                    stack.pop()
            self.add(file, [], is_last=True)
        return self.stages

    def advance(self, file, end, at_top, can_wait=True):
        """Adds a file's steps up to `end`. It yields each (file, end) that has to come first.

        If it `can_wait`, it stops at a step that needs a variable which can't be set yet. The file
        that asked for it may well not read what it asked for.
        """
        self.running.add(file)
        unfinished = {other for other in at_top[file] - {file} if self.done[other] < len(self.steps[other])}
        for step in self.steps[file][self.done[file] : end]:
            for variable in self.all_reads(step) if unfinished else ():
                owner, ready = self.owners[variable], self.ready[variable]
                if owner in unfinished and self.done[owner] < ready and owner not in self.running:
                    yield owner, ready
                is_missing = owner in unfinished and self.done[owner] < ready
                if is_missing and can_wait and variable in step.reads and not step.is_import:
                    return self.running.remove(file)
            self.add(file, step.block)
            self.done[file] += 1
        self.running.remove(file)

    def add(self, file, block, is_last=False):
        earlier = self.stages.pop()[1] if self.stages and self.stages[-1][0] == file else []
        earlier += block
        self.stages.append((file, earlier, is_last))
