<kучоЧ+Н=Je.сi}‘Tр_
%o4Tя»]~ь*s