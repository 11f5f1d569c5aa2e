# Checked against the typescript
139 CRLF
