{"to": ["#news"], "label": "[release] ", "text": "Version 2.0 is out, with faster builds, smaller downloads and a new café theme."}
