// The Go side of xml.stet. stet adds its types and a main function to this package.
package main

import (
	"bytes"
	"encoding/xml"
	"errors"
	"fmt"
	"io"
	"strconv"
	"unicode"
	"unicode/utf16"
	"unicode/utf8"
)

// No form nests anywhere near this deep. The limit is what keeps a damaged file from overflowing
// the stack, here or in the Stet code that walks the tree.
const maxDepth = 100

// Parse returns the root of a document, which has to be well formed and in UTF-8.
func Parse(document []byte) (Element, error) {
	document = withWholeCharacters(bytes.TrimPrefix(document, []byte("\uFEFF")))
	decoder := xml.NewDecoder(bytes.NewReader(document))
	decoder.CharsetReader = func(string, io.Reader) (io.Reader, error) {
		return nil, errors.New("only UTF-8 can be read")
	}

	// encoding/xml doesn't mind what is outside the root, so that is checked here. Two files that
	// were joined would otherwise pass for the first.
	var top Element
	if err := readContent(decoder, &top, 0); err != nil {
		return Element{}, err
	}
	if len(top.Children) != 1 || top.Text != "" {
		return Element{}, errors.New("expected one XML element around the whole file")
	}
	return top.Children[0], nil
}

// readContent fills in parent's text and children, up to its end tag or the end of the document.
func readContent(decoder *xml.Decoder, parent *Element, depth int) error {
	if depth > maxDepth {
		return fmt.Errorf("elements are nested more than %d deep", maxDepth)
	}

	var text []byte
	for {
		// An end of input inside an element comes as a syntax error, and not as io.EOF.
		token, err := decoder.Token()
		if err != nil && err != io.EOF {
			return err
		}

		switch token := token.(type) {
		case xml.StartElement:
			child := Element{Name: token.Name.Local, Attributes: attributesOf(token)}
			if err := readContent(decoder, &child, depth+1); err != nil {
				return err
			}
			parent.Children = append(parent.Children, child)
		case xml.CharData:
			text = append(text, token...)
		case xml.EndElement, nil:
			parent.Text = string(bytes.Trim(text, " \t\r\n"))
			return nil
		}
	}
}

// attributesOf leaves out namespace declarations, so that xmlns:id isn't taken for an id.
func attributesOf(start xml.StartElement) []Attribute {
	var attributes []Attribute
	for _, attribute := range start.Attr {
		if attribute.Name.Space != "xmlns" && attribute.Name.Local != "xmlns" {
			attributes = append(attributes, Attribute{attribute.Name.Local, attribute.Value})
		}
	}
	return attributes
}

// withWholeCharacters joins the surrogate pairs in a document's text and attributes. Some phones
// write an emoji as &#55357;&#56832;, and encoding/xml would replace each half with U+FFFD.
func withWholeCharacters(document []byte) []byte {
	// Few documents have a pair, and only those are worth decoding twice.
	if len(joinPairs(document)) == len(document) {
		return document
	}

	decoder := xml.NewDecoder(bytes.NewReader(document))
	var joined []byte
	for {
		start := decoder.InputOffset()
		if _, err := decoder.RawToken(); err != nil {
			// If the rest is malformed, Parse will say why.
			return append(joined, document[start:]...)
		}

		source := document[start:decoder.InputOffset()]
		if !bytes.HasPrefix(source, []byte("<![CDATA[")) {
			source = joinPairs(source)
		}
		joined = append(joined, source...)
	}
}

// joinPairs writes each two references that make a surrogate pair as that one character.
func joinPairs(source []byte) []byte {
	var joined []byte
	for {
		at := bytes.Index(source, []byte("&#"))
		if at < 0 {
			return append(joined, source...)
		}

		high, rest := cutReference(source[at:])
		low, rest := cutReference(rest)
		if character := utf16.DecodeRune(high, low); character != unicode.ReplacementChar {
			joined = utf8.AppendRune(append(joined, source[:at]...), character)
			source = rest
		} else {
			joined = append(joined, source[:at+1]...)
			source = source[at+1:]
		}
	}
}

// cutReference returns the number in a leading &#55357; or &#xD83D;, and what follows it. The
// number is 0 if there's no such reference that fits in 16 bits.
func cutReference(source []byte) (rune, []byte) {
	digits, isReference := bytes.CutPrefix(source, []byte("&#"))
	if !isReference {
		return 0, source
	}

	base := 10
	if hex, isHex := bytes.CutPrefix(digits, []byte("x")); isHex {
		digits, base = hex, 16
	}

	rest := bytes.TrimLeft(digits, "0123456789abcdefABCDEF")
	number, err := strconv.ParseUint(string(digits[:len(digits)-len(rest)]), base, 16)
	if err != nil || !bytes.HasPrefix(rest, []byte(";")) {
		return 0, source
	}
	return rune(number), rest[1:]
}
