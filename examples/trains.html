<!DOCTYPE html>
<title>Trains</title>
<table>
  <caption>Fares</caption>
  <thead>
    <tr><th rowspan=2>To <th colspan=2 scope=col>Single
    <tr><th id=peak>Peak <th>Off-peak
  <tbody>
    <tr><th scope=row id=york>York <td rowspan=2>£40 <td>£25
    <tr><th scope=row>Leeds <td>£22 <td>Sold out
    <tr><th scope=row rowspan=99999>Hull <td headers="peak hul">£35 <td>£20
</table>
