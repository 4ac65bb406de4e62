// Writes forms and submissions to the simulated machine, as XLSForm and a phone would.
import server/scenarios { write_file }

pub fn write_form(version: Int, nodes: Str, body: Str, model: Str = "") {
  write_file(
    "forms/{version}.xml",
    """
      <?xml version="1.0"?>
      <h:html xmlns="http://www.w3.org/2002/xforms" xmlns:h="http://www.w3.org/1999/xhtml">
        <h:head><model>
          <instance>
            <data id="house" version="{version}">{nodes}<meta><instanceID/></meta></data>
          </instance>
          {model}
        </model></h:head>
        <h:body>{body}</h:body>
      </h:html>
      """,
  )
}

// `choices` is as in "stone brick" or "1=Stone 2=Brick".
pub fn items(choices: Str) -> Text {
  choices.words()
    .map(word => {
      (code, label) = word.cut('=')
      "<item><label>{label else code}</label><value>{code}</value></item>"
    })
    .join("")
}

// `control` is as in select1, select or rank.
pub fn select(control: Str, path: Str, choices: Str) -> Text {
  "<{control} ref='/data/{path}'>{items(choices)}</{control}>"
}

// A form whose only question takes one choice. Its label is its name.
pub fn write_one_question(version: Int, name: Str, choices: Str) {
  body = "<select1 ref='/data/{name}'><label>{name}</label>{items(choices)}</select1>"
  write_form(version, "<{name}/>", body)
}

// The houses are in the order of their names.
pub fn write_house(name: Str, version: Int, answers: Str) {
  meta = "<meta><instanceID>uuid:{name}</instanceID></meta>"
  write_file("sent/{name}.xml", "<data id='house' version='{version}'>{answers}{meta}</data>")
}
