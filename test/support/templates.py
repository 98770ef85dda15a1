"""Makes programs from a template, in every way that it can be filled in."""
import itertools
import re


def sources(template, **choices):
    """Fills in the template's $names in every way. A choice's later lines are indented to match."""
    for picks in itertools.product(*choices.values()):
        source = template
        for name, pick in zip(choices, picks):
            source = re.sub(
                rf"^( *)(.*)\${name}\b", lambda at: at[1] + at[2] + pick.replace("\n", "\n" + at[1]), source, flags=re.M
            )
        yield source
