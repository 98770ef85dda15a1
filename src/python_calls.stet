// What's known by name of Python's own functions and methods, and of the usual ones for logging.
//
// A new name goes in `by_last_name` if it means the same whatever comes before its dot, and
// otherwise in `by_full_name`. A call whose result is worked out, such as `append` or `format`,
// also has code of its own in flow/. The Python side needs two lists before any call is followed:
// `CHANGERS` in syntax.py, and `ITERATOR_MAKERS` in iterators.py.

// What a call does to the objects that it's given. One that asks changes nothing, and gives the
// same answer until what it asks about has changed.
pub type Effect =
  | asks_of_value   // a number, a text or an object's class, none of which other code can change
  | asks_of_object  // but doesn't look inside the items that it finds
  | asks_of_parts   // of an object, however deep they are
  | changes_nothing
  | changes_receiver  // even if its result is used
  | ends_program
  | unknown

// For a call that doesn't ask, but whose result only depends on what it reads. That result `is_new`
// if it's a list or the like, which may be changed later.
pub table Reading | reads_object: Bool | is_new: Bool {
  of_text         | false              | false
  into_parts      | false              | true
  of_object       | true               | false
  into_copy       | true               | true
}

// Which of a container's items are in the result.
pub type Giving = items | pairs | item_by_key | any_item

// Which of the wording that's hidden in a method's object comes back from it.
pub type Passing = errors | everything

pub data Habits {
  effect: Effect = :unknown,
  reading: Reading? = none,
  giving: Giving? = none,
  passing: Passing? = none,
  makes_dict: Bool = false,
  takes_pairs: Bool = false,  // as the entries of a table
}

// These hold for `name(...)` and `anything.name(...)`, but a `reading` only holds for a method.
pub fn by_last_name(name: Str) -> Habits {
  match name {
    // Questions
    "abs" | "callable" | "float" | "int" | "range" | "round" => Habits { effect: :asks_of_value }
    "endswith" | "isalpha" | "isdigit" | "startswith" => Habits { effect: :asks_of_value }
    "lower" | "strip" | "upper" => Habits { effect: :asks_of_value }
    "isinstance" | "issubclass" | "type" => Habits { effect: :asks_of_value }
    "all" | "any" | "bool" | "len" | "repr" | "sum" => Habits { effect: :asks_of_object }
    "count" | "find" | "join" | "keys" => Habits { effect: :asks_of_object }
    "getattr" | "hasattr" => Habits { effect: :asks_of_object }
    "exists" | "getenv" | "isdir" | "isfile" => Habits { effect: :asks_of_object }

    // Logging and writing out
    "critical" | "debug" | "error" | "exception" => Habits { effect: :changes_nothing }
    "info" | "log" | "print" | "warn" | "warning" => Habits { effect: :changes_nothing }
    "dumps" | "strftime" => Habits { effect: :changes_nothing }
    "__repr__" | "__str__" | "getvalue" => Habits { passing: :errors }

    // Text
    "isalnum" | "isascii" | "isdecimal" | "isidentifier" | "islower" => Habits { reading: :of_text }
    "isnumeric" | "isprintable" | "isspace" | "istitle" | "isupper" => Habits { reading: :of_text }
    "removeprefix" | "removesuffix" | "rfind" | "rindex" => Habits { reading: :of_text }
    "center" | "ljust" | "rjust" => Habits { reading: :of_text, passing: :everything }
    "expandtabs" | "swapcase" | "zfill" => Habits { reading: :of_text, passing: :errors }
    "capitalize" | "lstrip" | "rstrip" => Habits { effect: :changes_nothing, reading: :of_text }
    "casefold" => Habits { effect: :changes_nothing, reading: :of_text, passing: :errors }
    "partition" | "rpartition" => Habits {
      effect: :changes_nothing,
      reading: :of_text,
      passing: :everything,
    }
    "rsplit" | "split" | "splitlines" => Habits {
      effect: :changes_nothing,
      reading: :into_parts,
      passing: :everything,
    }
    "decode" | "encode" => Habits {
      effect: :changes_nothing,
      reading: :of_object,
      passing: :errors,
    }
    "format" | "replace" | "title" => Habits { effect: :changes_nothing, reading: :of_object }
    "translate" => Habits { passing: :errors }

    // Numbers, dates and matches
    "bit_length" => Habits { reading: :of_text }
    "weekday" => Habits { reading: :of_object }
    "group" | "isoformat" => Habits { effect: :changes_nothing, reading: :of_object }

    // Finding a container's items
    "get" => Habits { effect: :asks_of_object, giving: :item_by_key, passing: :everything }
    "values" => Habits { effect: :asks_of_object, giving: :items, passing: :everything }
    "items" => Habits { effect: :asks_of_object, giving: :pairs, passing: :everything }
    "enumerate" | "zip" => Habits { effect: :asks_of_object, giving: :pairs }
    "reversed" | "sorted" => Habits { effect: :asks_of_object, giving: :items }
    "max" | "min" => Habits { effect: :asks_of_object, giving: :any_item }
    "choice" | "next" => Habits { giving: :any_item }
    "chain" | "filter" | "islice" | "iter" => Habits { giving: :items }
    "index" => Habits { effect: :changes_nothing, reading: :of_object }
    "isdisjoint" | "issubset" | "issuperset" => Habits { reading: :of_object }

    // Making a container
    "ChainMap" | "deque" | "list" | "tuple" => Habits { giving: :items }
    "OrderedDict" | "dict" => Habits { giving: :items, makes_dict: true, takes_pairs: true }
    "defaultdict" => Habits { giving: :items, makes_dict: true }
    "Counter" => Habits { makes_dict: true }
    "copy" => Habits {
      effect: :changes_nothing,
      reading: :into_copy,
      giving: :items,
      passing: :everything,
    }
    "deepcopy" => Habits { effect: :changes_nothing }
    "difference" | "intersection" | "symmetric_difference" | "union" => Habits {
      reading: :into_copy,
    }

    // Changing one
    "pop" | "popleft" | "setdefault" => Habits {
      effect: :changes_receiver,
      giving: :item_by_key,
      passing: :everything,
    }
    "popitem" => Habits { effect: :changes_receiver, passing: :everything }
    "update" => Habits { takes_pairs: true }

    else => if has_prefix(name, asking_prefixes) {
      Habits { effect: :asks_of_parts }
    } else {
      Habits {}
    }
  }
}

// These only hold for the very name, so `list(x)` has a row's and `shop.list(x)` doesn't.
fn by_full_name(name: Str, has_one_argument: Bool) -> (Effect?, Reading?) {
  copying: Reading? = if has_one_argument { :into_copy } else { none }
  match name {
    "dict" | "frozenset" | "list" | "set" | "tuple" => (:changes_nothing, copying)
    "collections.Counter" => (none, copying)
    "id" => (:changes_nothing, :of_text)
    "hash" => (:changes_nothing, :of_object)
    "format" => (none, :of_object)
    "bin" | "chr" | "divmod" | "hex" | "oct" | "ord" | "pow" => (none, :of_text)
    "os.path.basename" | "os.path.dirname" | "os.path.splitext" => (none, :of_text)
    "re.fullmatch" | "re.match" | "re.search" | "re.sub" => (none, :of_text)
    "re.findall" => (none, :into_parts)
    "exit" | "os._exit" | "quit" | "sys.exit" => (:ends_program, none)
    else => (none, if name.starts_with("math.") { :of_text } else { none })
  }
}

// `name` is dotted.
pub fn Habits.of(name: Str, is_method: Bool, has_one_argument: Bool) -> Habits {
  (before, after) = name.cut_last('.')
  var habits = by_last_name(after else before)
  if not is_method { habits.reading = none }
  (effect, reading) = by_full_name(name, has_one_argument)
  habits.effect = effect else habits.effect

  // In `math.split()`, that's a text and not the module.
  if habits.reading != :into_parts { habits.reading = reading else habits.reading }
  habits
}

pub fn Habits.only_asks(self) -> Bool {
  @effect is :asks_of_value | :asks_of_object | :asks_of_parts
}

// The client's own functions are taken to follow the same customs.
const asking_prefixes: List<Text> = ["is_", "has_", "can_", "should_", "needs_"]

const keeping_prefixes: List<Text> = [
  "add", "append", "extend", "insert", "push", "put", "set", "update", "write",
]

fn has_prefix(name: Str, prefixes: [Text]) -> Bool {
  prefixes.any(prefix => name.trim_chars("_").starts_with(prefix))
}

// Whether a method of this name leaves what it's given in its object.
pub fn keeps_inputs(method: Str) -> Bool { has_prefix(method, keeping_prefixes) }

// Whether `map` or `filter` only reads, if it's given the function with this full name.
pub fn only_converts(name: Str) -> Bool {
  name.starts_with("str.") or name is "bool" | "float" | "int" | "str" | "type"
}

test "a last name holds after any dot, and a full name only holds by itself" {
  expect Habits.of(each("sorted", "shop.sorted"), false, true).giving == :items
  expect Habits.of("list", false, true).effect == :changes_nothing
  expect Habits.of("shop.list", true, true).effect == :unknown
  expect Habits.of(each("is_late", "order._has_items"), true, false).effect == :asks_of_parts
}

test "only a method reads by its last name, and a copy takes one argument" {
  expect Habits.of("line.split", true, false).reading == :into_parts
  expect Habits.of("split", false, true).reading is none
  expect Habits.of("set", false, true).reading == :into_copy
  expect Habits.of("set", false, false).reading is none
}
