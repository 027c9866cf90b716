"""The code that the page exports, with the page's own answers to check it against.

A design or a project is given as a Stet expression. site/src/rules/exported.tests evaluates it, and
its `Export` has the fields of what's returned."""
import json
import re
import subprocess
import types

IMPORTS = ["import ./design { Measures, Tier }", "import ./designs { shop, with_tier }",
           "import ./screens { Screen }"]


def of_design(design):
    return evaluated(f"design_json({design})")


def of_project(project):
    return evaluated(f"project_json({project})")


def evaluated(expression):
    # `stet eval` takes each line for an expression of its own.
    line = " ".join(expression.splitlines())
    printed = subprocess.run(
        ["stet", "eval", "--json", "site/src/rules/exported.tests", *IMPORTS, line],
        capture_output=True, text=True, check=True,
    ).stdout
    literal = json.loads(printed)["lines"][-1]["cases"][0]["results"][0]

    # That's a Stet string, which is written like one in JSON except that its braces are escaped.
    text = json.loads(re.sub(r"\\([{}])", r"\1", literal))
    return json.loads(text, object_hook=lambda fields: types.SimpleNamespace(**fields))
