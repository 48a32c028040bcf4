// Which text is a caption's own. Its tables and pictures are in exhibits.tests, and lists of
// legends in legends.tests.
import ../helpers { check, outline }

test "each caption is a section, wherever it stands" {
  source = """
    # Abstract
    A

    *Fig. 1: B*

    C
    # References
    J

    **Table I.** D
    # End
    Figure 1 shows E
    """
  expect outline(source) == "abstract: A C; Fig. 1: B; Table I: D; main text: E"
}

test "captions on neighboring lines are told apart" {
  expect outline("A.\nFigure 1. B.\nFigure 2. C, as in\nFigure 1. D")
    == "main text: A; Figure 1: B; Figure 2: C D"
}

test "an image's text or an HTML caption is a caption" {
  source = """
    A ![B](x) C

    ![Figure 2: D](y)

    <figure>
    <figcaption>E</figcaption>
    """
  expect outline(source)
    == "main text: A C; caption on line 1: B; Figure 2: D; caption on line 6: E"
}

test "a caption that's a heading takes the text under it" {
  source = """
    ### Figure 1: A
    B

    ![C](x)

    D
    ### Next
    E
    """
  expect outline(source) == "Figure 1: A B C D; main text: E"
  expect outline("**Figure 1: A**\n\nB") == "Figure 1: A; main text: B"
}

test "an HTML caption may have blank lines in it" {
  source = """
    <figcaption>

    Machine learning (ML), ML.

    </figcaption>

    ML
    """
  expect check(source) == ["7: main text: ML is used but only defined in another section"]
}

test "an HTML caption keeps its picture, and ends with its paragraph if it's never closed" {
  closed = """
    ![A](x)
    <figcaption>

    Figure 1. B

    C</figcaption>

    Figure 2. D
    """
  expect outline(closed) == "Figure 1: B A C; Figure 2: D"

  never_closed = """
    <figcaption>A

    B

    <figcaption>C

    D</figcaption>
    """
  expect outline(never_closed) == "caption on line 1: A; main text: B; caption on line 5: C D"
}

test "an HTML caption of several paragraphs has its picture and its key" {
  source = """
    We use machine learning (ML). ML is fast.

    ![CT of the chest](a.png)
    <figcaption>

    Figure 1. Computed tomography (CT).

    Read by ML. SE, sensitivity.

    </figcaption>

    The SE was high.
    """
  expect check(source) == [
    "8: Figure 1: ML is used but only defined in another section",
    "12: main text: SE is used but only defined in another section",
  ]
}

test "brackets that never close don't count as nesting" {
  expect outline("[0, 1) ".repeat(100) + "A ![B](x)") == "main text: A; caption on line 1: B"
}
