{"to": ["#news", "bob", "#NEWS"], "text": "Version 2.0 is out, with faster builds, smaller downloads and a new café theme."}
{"to": ["ann[m]", "Ann{m}"], "kind": "notice", "text": "Read the notes\r\nQUIT is only a word here"}
