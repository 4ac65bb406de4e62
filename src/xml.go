// The Go side of xml.stet. stet adds its types and a main function to this package.
package main

import (
	"bytes"
	"encoding/xml"
	"errors"
	"fmt"
	"io"
)

// No form nests anywhere near this deep. The limit is what keeps a damaged file from overflowing
// the stack, here or in the Stet code that walks the tree.
const maxDepth = 100

// Parse returns the root of a document, which has to be well formed and in UTF-8.
func Parse(document []byte) (Element, error) {
	decoder := xml.NewDecoder(bytes.NewReader(bytes.TrimPrefix(document, []byte("\uFEFF"))))
	decoder.CharsetReader = func(string, io.Reader) (io.Reader, error) {
		return nil, errors.New("only UTF-8 can be read")
	}

	// encoding/xml doesn't mind what is outside the root, so that is checked here. Two files that
	// were joined would otherwise pass for the first.
	var top Element
	if err := readContent(decoder, &top, 0); err != nil {
		return Element{}, err
	}
	if len(top.Children) != 1 || top.Text != "" {
		return Element{}, errors.New("expected one XML element around the whole file")
	}
	return top.Children[0], nil
}

// readContent fills in parent's text and children, up to its end tag or the end of the document.
func readContent(decoder *xml.Decoder, parent *Element, depth int) error {
	if depth > maxDepth {
		return fmt.Errorf("elements are nested more than %d deep", maxDepth)
	}

	var text []byte
	for {
		// An end of input inside an element comes as a syntax error, and not as io.EOF.
		token, err := decoder.Token()
		if err != nil && err != io.EOF {
			return err
		}

		switch token := token.(type) {
		case xml.StartElement:
			child := Element{Name: token.Name.Local, Attributes: attributesOf(token)}
			if err := readContent(decoder, &child, depth+1); err != nil {
				return err
			}
			parent.Children = append(parent.Children, child)
		case xml.CharData:
			text = append(text, token...)
		case xml.EndElement, nil:
			parent.Text = string(bytes.Trim(text, " \t\r\n"))
			return nil
		}
	}
}

// attributesOf leaves out namespace declarations, so that xmlns:id isn't taken for an id.
func attributesOf(start xml.StartElement) []Attribute {
	var attributes []Attribute
	for _, attribute := range start.Attr {
		if attribute.Name.Space != "xmlns" && attribute.Name.Local != "xmlns" {
			attributes = append(attributes, Attribute{attribute.Name.Local, attribute.Value})
		}
	}
	return attributes
}
