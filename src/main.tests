// These tests run the real main on a simulated machine.
import server/scenarios { CommandResult, run_command, start_command, write_file }

fn with_tool(scene: fn()) {
  scenarios.run(
    main,
    autostart: false,
    files: [
      ("clean.md", "Machine learning (ML).\nML works.\n"),
      ("paper.md", "Hello.\nML works.\n"),
    ],
    scene,
  )
}

test "a clean manuscript prints nothing, and findings exit with 1" with scenarios {
  with_tool(() => {
    expect run_command("clean.md") == CommandResult {}
    expect run_command("paper.md") == CommandResult {
      exit_code: 1,
      stdout: "paper.md:2: main text: ML is used but never defined\n",
    }
  })
}

test "standard input is read, with any kind of line ending" with scenarios {
  newline = each("\n", "\r\n", "\r")
  arguments = each("", "-")
  with_tool(() => {
    expect run_command(arguments, input: "\u{feff}a{newline}b{newline}ML") == CommandResult {
      exit_code: 1,
      stdout: "stdin:3: main text: ML is used but never defined\n",
    }
  })
}

test "known terms come from options, files and comments" with scenarios {
  with_tool(() => {
    write_file("list", "# ours\nDD\nEEs\n")
    expect run_command(
      "--known AA,BB -k CC --known-file list",
      input: "AA BB CC DD EE FF GG\n\n<!-- known-abbreviations: FF -->\n`<!-- known-abbreviations: GG -->`",
    )
      == CommandResult {
        exit_code: 1,
        stdout: "stdin:1: main text: GG is used but never defined\n",
      }

    expect run_command("--known-file x clean.md")
      == CommandResult { exit_code: 2, stderr: "abbrev: \"x\": no such file or folder\n" }
  })
}

test "a comment among the keywords still lists known terms" with scenarios {
  with_tool(() => {
    expect run_command("", input: "ML.\nKeywords: AI <!-- known-abbreviations: ML -->")
      == CommandResult {}
  })
}

test "code that's never closed gets a warning" with scenarios {
  with_tool(() => {
    expect run_command("", input: "a\n```\nML") == CommandResult {
      stderr: "stdin:2: warning: this is never closed, so what follows it may not be checked\n",
    }
  })
}

test "a manuscript that can't be read, or a wrong option, exits with 2" with scenarios {
  with_tool(() => {
    expect run_command("x")
      == CommandResult { exit_code: 2, stderr: "abbrev: \"x\": no such file or folder\n" }

    write_file("latin1.md", [0x63, 0xe9])
    expect run_command("latin1.md")
      == CommandResult { exit_code: 2, stderr: "abbrev: latin1.md isn't UTF-8 text\n" }
    expect run_command("--wrong").exit_code == 2
  })
}

test "a reader that goes away ends the tool with 141" with scenarios {
  with_tool(() => {
    process = start_command("paper.md")
    process.close_output()
    expect process.wait_for_exit(1m) == 141
  })
}

test "in a table, a comment lists known terms and code doesn't, whatever other rows hold"
    with scenarios {
  table = "ML\n\n| ` |\n|-|\n| "
  comment = "<!-- known-abbreviations: ML -->"
  with_tool(() => {
    expect run_command("", input: "{table}{comment} `x` |") == CommandResult {}
    expect run_command("", input: "{table}`{comment}` |").exit_code == 1
  })
}

test "a known term may be listed with its charge or its subscript" with scenarios {
  with_tool(() => {
    expect run_command("--known CD4+,FEV₁", input: "CD4+ cells and FEV₁") == CommandResult {}
  })
}

const no_abstract_warning = "stdin: warning: no abstract found; mark one with a heading \"## Abstract\", or begin its paragraph with \"Abstract:\"\n"

test "a manuscript with a heading and no abstract gets a warning" with scenarios {
  source = """
    ## Introduction

    We study machine learning (ML).

    ## Summary

    ML is fast.
    """
  with_tool(() => {
    expect run_command("", input: source) == CommandResult { stderr: no_abstract_warning }
  })
}

// These are ways to mark an abstract, which stands at "@". Only some of them are recognized.
const abstract_layouts: List<Text> = [
  "## Abstract\n\n@",
  "## Summary\n\n@",
  "**Abstract (250 words):** @",
  "---\nabstract: @\n---",
  "---\nabstract: \"\"\n---\n@",
  "## Synopsis\n\n@",
  "Summary: @",
  "<h2>Abstract</h2>\n\n@",
  "::: abstract\n@\n:::",
  "\\begin\{abstract}\n@\n\\end\{abstract}",
  "## Abstract\n\n---\n\n@",
  "## Abstract (250 words)\n\n## Background\n\n@",
  "Abstract:\n\n**Background**\n\n@",
]

test "either the abstract is read on its own, or there's one warning" with scenarios {
  abstract = abstract_layouts[each(0..abstract_layouts.size)].replace("@", "So ML.")
  heading = each("# Introduction", "Methods\n---", "**Introduction**")
  with_tool(() => {
    outcome = run_command("", input: "{abstract}\n\n{heading}\n\nSo.")
    is_warned = not outcome.stderr.is_empty()
    line = abstract.cut_text("ML").0.count("\n") + 1
    section = if is_warned { "main text" } else { "abstract" }
    expect outcome == CommandResult {
      exit_code: 1,
      stdout: "stdin:{line}: {section}: ML is used but never defined\n",
      stderr: if is_warned { no_abstract_warning } else { "" },
    }
  })
}

test "GaAs is taken for a plural, and listing it silences that" with scenarios {
  with_tool(() => {
    expect run_command("", input: "GaAs").stdout
      == "stdin:1: main text: GaA is used but never defined\n"
    expect run_command("--known GaAs", input: "GaAs") == CommandResult {}
  })
}

test "a file of known terms may have commas, signs and a comment after them" with scenarios {
  source = """
    <!-- known-abbreviations: MRI -->

    The CPUs, the GPU and the TPU read MRI of CD4+ cells.

    We use machine learning (ML).
    """
  with_tool(() => {
    write_file("paper.md", source)
    write_file("terms.txt", "CPU, GPU # not TPU\nCD4+\n")
    expect run_command("--known-file terms.txt --known ML paper.md") == CommandResult {
      exit_code: 1,
      stdout: "paper.md:3: main text: TPU is used but never defined\n",
    }
  })
}

test "what comes before code that's never closed is still reported" with scenarios {
  source = """
    The CPU is fast.

    ```
    GPU

    The TPU is never read.
    """
  with_tool(() => {
    expect run_command("", input: source.replace("\n", "\r\n") + "\r\n") == CommandResult {
      exit_code: 1,
      stdout: "stdin:1: main text: CPU is used but never defined\n",
      stderr: "stdin:3: warning: this is never closed, so what follows it may not be checked\n",
    }
  })
}

const example_paper: [u8] = embed "../example/paper.md"

test "the example runs as README.md shows" with scenarios {
  printed = """
    example/paper.md:6: abstract: CNN is defined but never used again
    example/paper.md:10: main text: MRI is used before its definition on line 11
    example/paper.md:17: Figure 1: CPU is used but only defined in another section
    example/paper.md:19: main text: ML is defined as "maximum likelihood", which conflicts with "machine learning" on line 13
    """
  with_tool(() => {
    write_file("example/paper.md", example_paper)
    expect run_command("example/paper.md") == CommandResult { exit_code: 1, stdout: printed + "\n" }
  })
}
