 ABCDEFGHIJKLMNOPQRSTUVWXYZ0123456789"#*.:?-|
