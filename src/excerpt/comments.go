package excerpt

import "strings"

// Comment is one // or /* comment. Its text only starts with "//line " if it's in the first column,
// where that makes it a directive. Anywhere else, it has a space before it.
type Comment struct {
	Span
	Text string
}

func (x *Index) findComments() {
	for _, group := range x.Syntax.Comments {
		for _, comment := range group.List {
			// The parser drops carriage returns from the text, so comment.End() may be too early.
			rest := x.source[x.Lines.Offset(comment.Pos()):]
			size := len(comment.Text)
			if strings.HasPrefix(rest, "/*") {
				size = strings.Index(rest[2:], "*/") + 4
			}
			end := x.Lines.Pos(x.Lines.Offset(comment.Pos()) + size)
			text := comment.Text
			if strings.HasPrefix(text, "//line ") && x.Lines.PositionFor(comment.Pos(), false).Column > 1 {
				text = " " + text
			}
			x.comments = append(x.comments, Comment{Span{comment.Pos(), end}, text})
		}
	}
}

// Comments returns the comments that aren't in a body.
func (x *Index) Comments(span Span) []Comment {
	var comments []Comment
	for _, gap := range x.gaps(span) {
		comments = append(comments, within(x.comments, gap)...)
	}
	return comments
}

// TextWithoutComments is like Text, with a space in place of each of Comments.
func (x *Index) TextWithoutComments(span Span) string {
	var text strings.Builder
	for _, comment := range x.Comments(span) {
		text.WriteString(x.Text(Span{span.From, comment.From}) + " ")
		span.From = comment.To
	}
	return text.String() + x.Text(span)
}

// Above returns the comments that come before some code, with "" for each run of blank lines.
func (x *Index) Above(comments []Comment, gap Span) []string {
	var lines []string
	for _, comment := range comments {
		if x.Line(comment.From) > x.Line(gap.From)+1 {
			lines = append(lines, "")
		}
		lines = append(lines, comment.Text)
		gap.From = comment.To
	}
	if x.Line(gap.To) > x.Line(gap.From)+1 {
		lines = append(lines, "")
	}
	return lines
}

// Texts returns the text of each of Comments.
func (x *Index) Texts(span Span) []string {
	var texts []string
	for _, comment := range x.Comments(span) {
		texts = append(texts, comment.Text)
	}
	return texts
}
