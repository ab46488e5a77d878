───────────────────────────────────────────────────────────────────────────────
⠀⠂⠀⠀⠄⠀⠠⠀⠀⠈⠄⠠⠀⠂⠀⠂⠀⠘⠀⠀⠀⠀⠀⠀⠀⠀⠀⠀⠀⠀⠀⠀⠀⠀⡀⠠⠀⠀⠀⠀⠀⠀⠈⠀⠀⠀⠀⠀⠀⠁⠀⠀⠀⠀⠈⠀⢀⠀⠠⠀⠁⠀⠀⠀⠀⠀⠀⠀⠀⠂⠀⠀⠀⠀⠀⢀⠀⠀⠁
⠄⠀⠠⠀⠀⠄⠀⠀⠠⠀⠀⠀⠀⠀⠀⠀⠀⠁⠀⢀⠁⠀⠀⠀⢀⠀⠀⠀⠀⠀⠀⠀⠀⠀⠀⠀⠀⠀⠀⠀⠠⠀⠀⠀⠀⠀⠀⠀⠀⠀⠀⠀⠀⠀⠀⠀⠀⠀⢂⠀⡀⠐⠀⡠⢀⠀⠢⠀⡐⠀⠀⠀⢂⠈⠀⠀⠀⠂⠀
⠀⠀⠀⠈⠀⠀⠀⠀⠀⠀⠀⠀⠀⠀⢀⠀⠈⠂⠀⠀⠐⠀⠀⠀⠑⠐⠀⠀⠀⠀⠀⠀⠀⠀⠀⠈⠀⠁⠀⠀⠀⠀⠀⠀⠀⠐⠀⠀⠀⠀⠀⠀⠀⠀⠈⠀⠀⠀⠀⠀⠀⠀⠀⠀⠀⠠⠀⠀⠀⠀⠀⠀⠀⠂⠀⠀⠁⠀⠀
⠀⠀⠀⠀⠁⠀⠀⠀⠀⠀⠀⢀⠀⠀⠀⠀⠀⢀⣠⣤⣄⠀⠀⠀⠀⠀⠁⠀⠀⠄⠀⠀⢀⠀⠀⠀⠀⠀⠁⢄⢀⠀⠀⠀⠀⠀⠀⠀⠀⠀⠀⠁⠀⠀⠀⠀⠀⢀⠀⠀⠐⠀⠈⠠⢀⠀⠀⠀⢀⣬⣤⡀⠈⠄⠀⢀⠄⠀⠀
⠀⠀⠀⠀⠀⠀⠁⠀⠀⠀⠀⠄⠀⠀⠀⠀⠀⠄⣻⣿⠏⠠⠀⠀⠀⠀⠀⢀⡀⠀⠀⠀⠀⠀⣅⠀⠀⠀⠄⠀⠀⠀⠠⠀⠀⠠⠀⠀⠀⠀⠀⠀⠠⠄⠀⠉⠠⠀⢀⠀⠠⠀⠀⠄⠀⠀⠀⠀⠘⢿⣿⡃⠀⠀⠀⠠⠀⠀⡀
⠂⠀⠀⠀⠀⠀⠐⠀⠐⠀⠀⠀⠀⠀⠀⠈⢄⣼⣿⣯⠀⠀⠀⠀⠐⠁⠀⠀⠀⠂⠀⠀⠀⠀⠀⠁⠁⠀⠀⡀⠀⠀⠀⠀⠀⠀⠀⠀⠀⠀⠀⠄⠀⠀⠀⠀⠀⠀⠀⠀⠀⠀⠀⠀⠀⠀⠀⠁⠀⠀⣿⣿⣄⠀⠈⠙⠀⠀⠀
⠐⠀⠀⠐⠀⠀⠀⠀⠀⠀⠈⠈⠀⠂⠀⣠⣿⣿⣿⣿⠐⣴⣿⣮⡄⠀⠀⠀⠈⠀⠀⡀⠀⠀⠀⠁⠌⠀⡀⠀⠀⠀⠂⠀⡀⠐⠀⠀⠁⢈⢀⠀⠀⠠⠠⠀⠀⠀⠀⢾⣿⣷⡀⠀⠀⠀⠀⠀⠁⠀⣿⣿⣿⣧⡀⠀⠀⣴⡇
⠱⠠⠀⠀⠀⠀⠀⠀⢀⣤⣤⣶⣶⣶⣷⣿⣿⣿⣿⣿⣿⣿⣿⡿⠇⠀⠀⠀⠀⠀⠂⠀⠂⢈⠀⠂⠀⠀⠀⠀⠀⠀⠀⠀⠀⠀⠀⠀⠀⠐⠀⠀⠀⠀⠀⠀⠀⠀⠀⠈⠋⠹⣿⣿⣶⣤⣀⡀⠀⠀⣿⣿⣿⣿⣿⣾⣾⣿⡇
⠀⣾⣿⣿⣤⣤⣤⣵⣿⣿⣿⣿⣿⣿⣿⣿⣿⣿⣿⣿⣿⣿⣿⠁⠄⡄⠀⠀⠀⠀⠂⠀⠀⠀⠀⠈⠀⠐⠁⠀⠀⠀⠀⠀⠀⠀⠄⠁⠀⠀⠀⠀⠀⠀⠂⠀⠈⠀⠀⠀⠠⠂⠈⢿⣿⣿⣿⣿⣷⣾⣿⣿⣿⣿⣿⣿⣿⣿⡇
⠀⠸⣿⣿⣿⣿⣿⣿⣿⣿⣿⣿⣿⣿⣿⣿⣿⣿⣿⣿⣿⣿⣿⣄⠀⠀⠀⠠⠂⠄⠀⠀⠐⠀⠀⠂⠀⠀⣴⣿⣦⠘⠈⠀⠀⠀⡀⠀⢐⠀⠀⠀⠀⠄⠀⠀⠀⠄⠀⠀⠀⠀⠀⠀⠹⣿⣿⣿⣿⣿⣿⣿⣿⣿⣿⣿⣿⣿⡇
⠈⠀⠀⢻⣿⣿⣿⣿⣿⣿⣿⣿⣿⣿⣿⣿⣿⣿⣿⣿⣿⣿⣿⣿⡆⠀⠀⠀⠀⢀⠀⠀⠄⠁⠈⠐⠀⠨⢨⣿⡇⠀⠀⠀⠀⠀⠀⠠⠀⠀⠀⠀⠀⢀⠀⠀⠀⡀⢂⠈⠀⠀⠂⠂⡀⢸⣿⣿⣿⣿⣿⣿⣿⣿⣿⣿⣿⣿⡇
⠀⣀⣀⣼⣿⣿⣿⣿⣿⣿⣿⣿⣿⣿⣿⣿⣿⣿⣿⣿⣿⣿⣿⣿⣿⠀⠀⠀⠀⠁⠈⢀⣠⣀⠀⢰⣿⣿⣼⣿⣇⠀⠀⠀⠀⠂⠀⠀⠀⠄⠄⠀⠀⠀⠄⠀⠂⠀⠀⠀⠀⠀⠀⠀⠀⣿⣿⣿⣿⣿⣿⣿⣿⣿⣿⣿⣿⣿⡇
⣾⣿⣿⣿⣿⣿⣿⣿⣿⣿⣿⣿⣿⣿⣿⣿⣿⣿⣿⣿⣿⣿⣿⣿⣿⣿⣶⣤⣀⡂⠀⠸⣿⣿⡀⠂⣿⣿⣿⣿⣿⡀⠀⠀⠀⠀⡀⠀⠁⠀⠀⠀⠀⡀⠂⠀⠀⠀⠐⠀⠀⠀⠀⠀⠤⣿⣿⣿⣿⣿⣿⣿⣿⣿⣿⣿⣿⣿⡇
⠿⢿⣿⣿⣿⣿⣿⣿⣿⣿⣿⣿⣿⣿⣿⣿⣿⣿⣿⣿⣿⣿⣿⣿⣿⣿⣿⣿⣿⣿⣷⣦⣾⣿⣿⣶⣿⣿⣿⣿⣿⣇⠀⠀⡀⡀⠀⠀⠠⠠⠀⠀⠀⠀⠀⠀⠀⠄⠀⠀⠈⠀⠀⡀⢀⣿⣿⣿⣿⣿⣿⣿⣿⣿⣿⣿⣿⣿⡇
⣐⣀⣿⣿⣿⣿⣿⣿⣿⣿⣿⣿⣿⣿⣿⣿⣿⣿⣿⣿⣿⣿⣿⣿⣿⣛⠛⠏⠉⠉⠉⠈⢻⣿⣿⣿⣿⣿⣿⣿⣿⣿⣶⣿⣷⡅⠀⠀⠄⠀⠀⠀⠁⢠⣾⣷⡆⠀⠀⢀⠠⠀⠀⠉⠂⢹⣿⣿⣿⣿⣿⣿⣿⣿⣿⣿⣿⣿⡇
⢿⣿⣿⣿⣿⣿⣿⣿⣿⣿⣿⣿⣿⣿⣿⣿⣿⣿⣿⣿⣿⣿⣿⣿⣿⣷⣄⠀⠠⠀⠀⣠⣼⣿⣿⣿⣿⣿⣿⣿⣿⣿⣿⣿⣿⣷⣤⣠⣤⣴⣶⣾⣿⣿⣿⣿⣿⣿⡆⠀⠀⠀⠀⠀⠀⢠⣿⣿⣿⣿⣿⣿⣿⣿⣿⣿⣿⣿⡇
⣶⣶⣿⣿⣿⣿⣿⣿⣿⣿⣿⣿⣿⣿⣿⣿⣿⣿⣿⣿⣿⣿⠿⢿⣿⣿⣿⣿⣷⣀⣴⣿⣿⣿⣿⣿⣿⣿⣿⣿⣿⣿⣿⣿⣿⣿⣿⣿⣿⣿⣿⣿⣿⣿⡿⠋⠉⠙⠀⠀⠀⠐⠄⠀⣰⣿⣿⣿⣿⣿⣿⣿⣿⣿⣿⣿⣿⣿⡇
⣿⣿⣿⣿⣿⣿⣿⣿⣿⣿⣿⣿⣿⣿⣿⣿⣿⣿⣿⣿⣿⣿⣷⣶⣿⣿⡟⠹⣿⣿⣿⣿⣿⣿⣿⣿⣿⣿⣿⣿⣿⣿⣿⣿⣿⣿⣿⣿⣿⣿⣿⣿⠟⠉⠀⠀⠀⠀⠀⠀⠀⠀⢄⣴⣿⣿⡿⠟⢻⣿⣿⣿⣿⣿⣿⣿⣿⣿⡇
⣿⣿⣿⣿⣿⣿⣿⣿⣿⣿⣿⣿⣿⣿⣿⣿⣿⣿⣿⣿⣿⣿⣿⣿⣿⣏⠀⠉⢸⣿⣿⣿⣿⣿⣿⣿⣿⣿⣿⣿⣿⣿⣿⣿⣿⣿⣿⣿⣿⣿⠋⠁⠀⠀⠀⣴⣶⣦⠀⠀⠀⣾⣿⣿⣩⣅⡀⣠⣼⣿⠿⠫⠀⢿⣿⣿⣿⡟⠀
⣿⣿⣿⣿⣿⣿⣿⣿⣿⣿⣿⣿⣿⣿⣿⣿⣿⣿⣿⣿⣿⣿⣿⣿⣿⡟⠀⠈⢼⣿⣿⣿⣿⣿⣿⣿⣿⣿⣿⣿⣿⣿⣿⣿⣿⣿⣿⣿⣿⣿⠍⠀⣠⣄⡀⠙⠛⣿⣶⣦⣀⠈⠉⠛⣿⣿⣷⣿⣿⣟⣂⣀⡀⠸⣿⣿⣿⠁⠀
⣿⣿⣿⣿⣿⣿⣿⣿⣿⣿⣿⣿⣿⣿⣿⣿⣿⣿⣿⣿⣿⣿⣿⣿⣿⣇⠀⠀⢸⣿⣿⣿⣿⣿⣿⣿⣿⣿⣿⣿⣿⣿⣿⣿⣿⣿⣿⣿⣿⣿⣿⣿⣿⣿⠇⠀⠀⠙⣿⣿⣿⣿⣷⣼⣿⣿⣿⣿⣿⣿⣿⣿⣿⣿⣿⣿⣧⣴⡇
⣿⣿⣿⣿⣿⣿⣿⣿⣿⣿⣿⣿⣿⣿⣿⣿⣿⣿⣿⣿⣿⣿⣿⣿⣿⣿⣄⣀⣈⣿⣿⣿⣿⣿⣿⣿⣿⣿⣿⣿⣿⣿⣿⣿⣿⣿⣿⣿⣿⣿⣿⣿⣷⣴⣤⠀⠐⠁⠈⢿⣿⣿⣿⣿⣿⣿⣿⣿⣿⣿⣿⣿⣿⣿⣿⣿⣿⣿⡇
⣿⣿⣿⣿⣿⣿⣿⣿⣿⣿⣿⣿⣿⣿⣿⣿⣿⣿⣿⣿⣿⣿⣿⣿⣿⣿⣿⣿⣿⣿⣿⣿⣿⣿⣿⣿⣿⣿⣿⣿⣿⣿⣿⣿⣿⣿⣿⣿⣿⣿⣿⣿⣽⣿⣟⣁⠂⠀⠀⣸⣿⣿⣿⣿⣿⣿⣿⣿⣿⣿⣿⣿⣿⣿⣿⣿⣿⣿⡇
⣿⣿⣿⣿⣿⣿⣿⣿⣿⣿⣿⣿⣿⣿⣿⣿⣿⣿⣿⣿⣿⣿⣿⣿⣿⣿⣿⣿⣿⣿⣿⣿⣿⣿⣿⣿⣿⣿⣿⣿⣿⣿⣿⣿⣿⣿⣿⣿⣿⣿⣿⣿⣿⣿⣿⣿⣿⣿⢾⣿⣿⣿⣿⣿⣿⣿⣿⣿⣿⣿⣿⣿⣿⣿⣿⣿⣿⣿⡇
⣿⣿⣿⣿⣿⣿⣿⣿⣿⣿⣿⣿⣿⣿⣿⣿⣿⣿⣿⣿⣿⣿⣿⣿⣿⣿⣿⣿⣿⣿⣿⣿⣿⣿⣿⣿⣿⣿⣿⣿⣿⣿⣿⣿⣿⣿⣿⣿⣿⣿⣿⠿⠟⠟⠋⠉⠁⡀⣸⣿⣿⣿⣿⣿⣿⣿⣿⣿⣿⣿⣿⣿⣿⣿⣿⣿⣿⣿⡇
⣿⣿⣿⣿⣿⣿⣿⣿⣿⣿⣿⣿⣿⣿⣿⣿⣿⣿⣿⣿⣿⣿⣿⣿⣿⣿⣿⣿⣿⣿⣿⣿⣿⣿⣿⣿⣿⣿⣿⣿⣿⣿⣿⣿⣿⣿⣿⣿⣿⣿⣿⣤⡀⠀⠀⣩⣴⣾⣿⣿⣿⣿⣿⣿⣿⣿⣿⣿⣿⣿⣿⣿⣿⣿⣿⣿⣿⣿⡇
⠈⠙⢿⣿⣿⣿⣿⣿⣿⣿⣿⣿⣿⣿⣿⣿⣿⣿⣿⣿⣿⣿⣿⣿⣿⣿⣿⣿⣿⣿⣿⣿⣿⣿⣿⣿⣿⣿⣿⣿⣿⣿⣿⣿⣿⣿⣿⣿⣿⣿⣿⣿⣿⣷⣿⣿⣿⣿⣿⣿⣿⣿⣿⣿⣿⣿⣿⣿⣿⣿⣿⣿⣿⣿⣿⣿⣿⣿⡇
⠀⠀⠔⠈⠉⠛⢛⠛⢿⣿⣿⣿⣿⣿⣿⣿⣿⣿⣿⣿⣿⣿⣿⣿⣿⣿⣿⣿⣿⣿⣿⣿⣿⣿⣿⣿⣿⣿⣿⣿⣿⣿⣿⣿⣿⣿⣿⣿⣿⣿⣿⡟⠛⠟⠟⠟⠿⡿⠿⢿⣿⣿⣿⣿⣿⣿⣿⣿⣿⣿⣿⣿⣿⣿⣿⣿⣿⣿⡇
⠰⢀⠀⠀⠀⠀⢀⠀⢸⣿⣿⣿⠏⢹⣿⣿⣿⣿⣿⣿⣿⣿⣿⣿⣿⣿⣿⣿⣿⣿⣿⣿⣿⣿⣿⣿⣿⣿⣿⣿⣿⣿⣿⣿⣿⣿⡿⢿⣿⣿⣿⣿⡆⠈⠀⠀⠀⠀⠀⠀⠙⣿⣿⣿⣿⣿⣿⣿⣿⣿⣿⣿⣿⣿⣿⣿⣿⣿⡇
⠀⠀⠀⠈⠁⠀⠀⠀⢹⣿⣿⠋⠀⠺⣿⣿⣿⣿⣿⣿⣿⣿⣿⣿⣿⣿⣿⣿⣿⣿⣿⣿⣿⣿⣿⣿⣿⣿⣿⣿⣿⠋⢻⣿⣿⣿⡇⠀⠈⠛⠿⣿⣷⡀⡀⠐⠁⠀⠀⠀⢠⣿⣿⣿⣿⣿⣿⣿⣿⣿⣿⣿⣿⣿⣿⣿⣿⣿⡇
⠀⠀⠀⠀⠀⠀⠁⢀⣼⣿⢡⠀⠀⠀⢻⣿⣿⣿⣿⣿⣿⣿⣿⣿⣿⣿⣿⣿⣿⣿⣿⣿⣿⣿⣿⡿⠋⠘⣿⣿⠟⠀⠠⠙⣿⣿⣷⠄⠀⠀⠀⠈⢹⣿⣿⡆⠀⠌⠠⠀⣼⣿⣿⣿⠟⠋⠛⣿⣿⣿⣿⣿⣿⡟⢿⣿⣿⣿⡇
⠀⠀⠀⠄⠀⠁⠀⠙⠿⠿⠁⡒⠀⠀⣸⣿⣿⣿⣿⣿⣿⣿⣿⣿⣿⣿⣿⣿⣿⣿⣿⣿⣿⣿⡟⠡⠀⢸⣿⣿⠀⠀⠀⠀⠈⢻⣿⣀⠀⠈⣈⠀⠀⠉⠉⠀⠀⠀⢠⣶⣿⡿⠛⠁⠠⠀⠀⠘⣿⣿⣿⣿⣿⣇⡀⠈⠻⣿⡇
⠀⠐⠀⠀⠀⠀⠀⡀⠈⠄⠐⢈⠀⠸⣿⣿⣿⣿⣿⣿⣿⣿⣿⣿⣿⣿⣿⣿⣿⣿⠟⠙⢿⡿⠇⠀⠑⠀⢋⠉⠀⠄⡀⠠⠀⢹⣿⡿⠀⠀⠠⠀⠠⠀⠀⠀⠤⠀⠸⣿⡿⠅⠀⠂⠀⠄⠀⠀⠸⣿⣿⠻⠿⠟⠈⠀⢀⠀⠁
⠀⠀⠀⠀⠒⠀⠂⡀⠀⠀⠀⠀⠀⠀⠀⢀⣿⣿⣿⣿⠟⠛⠛⠛⠟⠛⠛⡋⠉⠀⠈⠀⠀⠈⠀⠀⠀⠈⠀⠀⠉⠀⠀⠄⠀⠀⠀⠀⠐⠀⠀⠂⠀⠠⠔⠄⠐⠀⠄⠀⠀⠀⠂⠀⠀⠀⢀⠀⣀⣿⣯⡀⠀⠀⠀⠀⠀⠈⠀
⠀⠀⡀⠐⠁⠀⠀⠀⠐⠀⠀⠀⠀⠀⠀⣸⣿⡿⠋⠀⠀⠈⠀⠄⠀⠀⠀⢀⠀⠀⠀⠀⠀⠀⠀⠀⠀⠀⠀⠀⠀⠀⠀⠐⠀⠀⠁⠀⠀⠀⠀⠀⠰⠀⢀⠀⠀⠀⠠⠀⠀⠀⠁⠀⠀⠀⠀⠅⠈⠿⠿⠋⠀⠂⢀⠀⠀⠀⠀
⠀⠀⠀⠀⠑⠀⠀⠀⠀⠀⠂⠁⠀⠀⣿⣿⡏⠀⠀⠀⠀⠀⠀⠀⡐⠀⠀⠀⠠⠀⠀⠀⠀⠀⠀⠀⠀⠀⠀⠐⢀⠀⠀⠀⡀⠂⠀⠀⠠⠄⠀⠀⠄⠐⠀⡀⠀⢀⡂⢀⢀⠀⠀⠀⠀⠁⠐⠀⠀⠀⠂⠄⠒⠀⠀⠀⠀⠁⠀
⠀⠀⠁⠀⠀⠁⠠⠀⠀⠀⠀⠁⠀⠀⠉⠉⠀⠀⠁⠀⠐⠀⠀⠈⢀⡀⠀⠀⠂⠀⠀⠀⠄⠄⠂⠀⠀⠀⠀⠁⠀⢀⠀⠀⠁⠀⠀⠄⠀⡀⠀⠘⠂⠀⠀⠀⠀⠀⠐⡀⠀⠀⠀⠀⠀⠀⠀⠀⠀⠀⠀⠀⠀⠀⠀⠀⠀⠀⠀
⠀⠀⡀⠀⠀⠀⠄⠀⠈⠠⠀⠀⠀⠐⠂⠀⠐⠠⠀⠀⠀⠀⠀⠀⠀⢀⠐⠀⠀⠀⠄⠀⠀⠀⠀⠀⠀⠀⠀⠀⠀⠀⠀⠀⠀⠀⠀⠀⠀⠀⢀⠀⠐⠀⠀⠀⠀⠀⠀⠀⠀⢀⠀⠀⠠⠄⠀⠀⠄⠠⠀⠀⠀⠀⠐⠂⠀⠄⠀
⠀⠀⠀⠀⠀⠀⠀⠀⠀⡀⠀⠀⠀⠀⠂⠀⠀⠀⠀⠀⠀⠀⠀⠀⠀⠤⠀⠀⠀⠈⠄⠀⠀⠀⠀⠀⠀⠀⠀⠂⠈⠀⠆⠀⠀⠀⠀⠀⠀⠀⠀⢀⠀⠀⠄⠀⢀⠀⠀⠀⠀⠐⠀⠀⠁⠀⠀⠀⠀⠀⠀⠀⠀⢀⠀⠀⠀⠀⠀
⠀⠀⠀⠀⠀⠀⠀⠀⠀⠀⠀⠀⠀⠀⠀⠀⠀⠀⠀⠀⠀⠀⠈⠀⠀⠀⠀⠀⠀⠈⠀⠁⠀⠀⠀⠀⠀⠀⠀⠀⠁⠀⠀⠀⠀⠀⠀⠈⠀⠀⠀⠀⠀⠀⠀⠀⠀⠀⠀⠀⠀⠀⠀⠀⠀⠀⠀⠀⠀⠀⠀⠀⠀⠀⠀⠀⠀⠀⠀
───────────────────────────────────────────────────────────────────────────────
Dots are tiles the colour of chalk or paint. A few are so by chance.
157 by 157 tiles hide 11 letters.
At degree 4, a line can correct 75 of its 156 tiles.
